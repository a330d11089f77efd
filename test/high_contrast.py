#!/usr/bin/env python3
"""With forced colors on, no mark vanishes, and each badge is the one that its guests wear."""
import sys

sys.dont_write_bytecode = True
from devtools import open_tab

COLORS = {"gold": [255, 176, 32], "blue": [47, 155, 255]}


def badges(tab, selector):
    """What each badge under the selector looks like, along with the words beside it."""
    found = tab.run(f"""[...document.querySelectorAll({selector!r})].map(badge => ({{
        ...badge.getBoundingClientRect().toJSON(), words: badge.parentElement.textContent.trim(),
    }}))""")
    grid = [((x + 0.5) / 20, (y + 0.5) / 20) for x in range(20) for y in range(20)]
    colors = tab.colors_at([(box["x"] + x * box["width"], box["y"] + y * box["height"])
                            for box in found for x, y in grid])
    looks = []
    for i, badge in enumerate(found):
        seen = colors[i * len(grid):(i + 1) * len(grid)]
        color = max(COLORS, key=lambda name: seen.count(COLORS[name]))

        # A diamond fills half of its box and a circle 79%, less their blurred edges.
        filled = seen.count(COLORS[color]) / len(grid)
        shape = "diamond" if 0.35 < filled < 0.57 else "circle" if 0.62 < filled < 0.85 else None
        looks.append((badge["words"], f"{color} {shape}" if shape else "blank"))
    return looks


def expect(seen, wanted):
    assert seen == wanted, f"saw {seen}, wanted {wanted}"


GOLD, BLUE = "gold circle", "blue diamond"


def expect_marks_to_show(tab, theme):
    """Every badge looks as its label says, and anything else that's only a patch of color shows."""
    labels = tab.run("[...document.querySelectorAll('[aria-label$=badge]')].map(it => it.ariaLabel)")
    expect([look for _, look in badges(tab, "[aria-label$=badge]")],
           [GOLD if label == "gold badge" else BLUE for label in labels])

    tab.set_media(forced_colors="none")
    marks = tab.run("""{
        window.marks = [...document.querySelectorAll(':is(span, div):empty')].filter(it =>
            it.checkVisibility() && getComputedStyle(it).backgroundColor != 'rgba(0, 0, 0, 0)')
        marks.map(it => it.className)
    }""")
    tab.set_media(forced_colors="active", prefers_color_scheme=theme)
    middles = tab.run("""marks.map(it => it.getBoundingClientRect())
        .map(box => [box.x + box.width / 2, box.y + box.height / 2])""")
    drawn = tab.colors_at(middles)
    tab.run("for (const it of marks) it.style.visibility = 'hidden'")
    behind = tab.colors_at(middles)
    tab.run("for (const it of marks) it.style.visibility = ''")
    expect({mark for mark, over, under in zip(marks, drawn, behind) if over == under}, set())


for theme in ["light", "dark"]:
    with open_tab() as tab:
        tab.set_media(forced_colors="active", prefers_color_scheme=theme)
        tab.visit("/?shift=1", width=920, height=1400)
        expect(badges(tab, ".crowd .pin"), [("Mimes", GOLD), ("Retired Spies", BLUE)])
        tab.follow("Felix")
        tab.click("Tail")
        expect(badges(tab, "#suspect .pin"), [("Mimes badge", GOLD)])
        expect(badges(tab, ".notebook .pin"), [("Felix", GOLD), ("Mimes badge", GOLD)])
        tab.click("Accuse")
        expect(badges(tab, ".legend .pin"), [("Mimes", GOLD), ("Retired Spies", BLUE)])
        expect(badges(tab, "tbody .pin"), [("Mabel", BLUE), ("Felix", GOLD)])
        expect(badges(tab, ".spacing .pin"), [("0.91 m", GOLD), ("1.52 m", BLUE)])

        # Luncheon has hunches too, so its screens have every kind of mark.
        tab.click("Next round")
        tab.follow("Ada")
        tab.click("Pencil in a hunch")
        expect_marks_to_show(tab, theme)
        for field, value in [("#measure", "pace"), ("#habit-gold", "Amble"), ("#habit-blue", "Bustle")]:
            tab.set_field(field, value)
        for button in ["Pencil it in", "Tail", "Accuse"]:
            tab.click(button)
            expect_marks_to_show(tab, theme)
