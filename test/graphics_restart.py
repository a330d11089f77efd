#!/usr/bin/env python3
"""The room comes back after the browser's graphics restart, with the player's work undisturbed."""
import sys

sys.dont_write_bytecode = True
from devtools import open_tab

# The graphics process then draws the canvases, as it does on a machine with a GPU.
GRAPHICS = """--use-gl=angle --use-angle=swiftshader --enable-unsafe-swiftshader --ignore-gpu-blocklist
    --enable-gpu-rasterization --disable-gpu-process-crash-limit"""


def picture(tab):
    """The colors of points all over the room."""
    room = tab.run("document.querySelector('#room').getBoundingClientRect().toJSON()")
    return tab.colors_at([(room["x"] + room["width"] * x / 40, room["y"] + room["height"] * y / 40)
                          for x in range(1, 40) for y in range(1, 40)])


def restart_graphics(tab):
    """Returns two frames after every canvas has been lost and given back blank."""
    tab.run("""window.waiting = new Set(document.querySelectorAll('canvas'))
        for (const canvas of waiting) canvas.addEventListener('contextrestored', () => waiting.delete(canvas))""")
    tab.send("Browser.crashGpuProcess")
    tab.wait_for("waiting.size == 0")
    tab.settle()


def is_same_color(old, new):
    """Given the very same drawing calls, Chromium may round a channel either way at a leaf's edge."""
    return all(abs(before - after) <= 1 for before, after in zip(old, new))


def expect_no_trace_of_restart(tab):
    work = "[document.body.innerText, localStorage.ballroom]"
    before, work_before = picture(tab), tab.run(work)
    restart_graphics(tab)
    changed = sum(not is_same_color(old, new) for old, new in zip(before, picture(tab)))
    assert changed == 0, f"{changed} of the room's {len(before)} points have changed"
    assert tab.run(work) == work_before


with open_tab(GRAPHICS) as tab:
    tab.visit("/?shift=1", width=390, height=700)
    tab.follow("Jun")
    tab.click("Rule out")
    tab.follow("Felix")
    tab.set_field("[aria-label=Time]", "30")
    expect_no_trace_of_restart(tab)
    assert tab.texts(".clock, #suspect strong") == ["0:30", "Felix"]

    # Each time, at the reveal, in a later round, and if the canvas is resized while it's lost.
    expect_no_trace_of_restart(tab)
    tab.click("Accuse")
    expect_no_trace_of_restart(tab)
    tab.click("Next round")
    expect_no_trace_of_restart(tab)
    tab.run("""document.querySelector('canvas').addEventListener('contextlost', () => {
        const room = document.querySelector('#room')
        room.style.width = '100px'
        requestAnimationFrame(() => requestAnimationFrame(() => room.style.width = ''))
    })""")
    expect_no_trace_of_restart(tab)
