#!/usr/bin/env python3
"""With forced colors on, each badge is still the gold circle or blue diamond that guests wear."""
import sys

sys.dont_write_bytecode = True
from devtools import open_tab

COLORS = {"gold": [255, 176, 32], "blue": [47, 155, 255]}


def badges(tab, selector):
    """What each badge under the selector looks like, along with the words beside it."""
    found = tab.run(f"""[...document.querySelectorAll({selector!r})].map(badge => {{
        const box = badge.getBoundingClientRect()
        return {{
            x: box.x + box.width / 2, y: box.y + box.height / 2, size: box.width,
            words: badge.parentElement.textContent.trim(),
        }}
    }})""")

    # A circle reaches the second point, and a diamond of the same width doesn't. Neither has corners.
    points = [(it["x"] + reach * it["size"], it["y"] + reach * it["size"])
              for it in found for reach in (0, 0.29, 0.46)]
    colors = tab.colors_at(points)
    looks = []
    for i, badge in enumerate(found):
        middle, shoulder, corner = colors[3 * i:3 * i + 3]
        color = next((name for name, value in COLORS.items() if value == middle), "blank")
        shape = "square" if corner == middle else "circle" if shoulder == middle else "diamond"
        looks.append((badge["words"], f"{color} {shape}"))
    return looks


def expect(seen, wanted):
    assert seen == wanted, f"saw {seen}, wanted {wanted}"


GOLD, BLUE = "gold circle", "blue diamond"

for theme in ["light", "dark"]:
    with open_tab() as tab:
        tab.visit("/?shift=1", height=1200, forced_colors="active", prefers_color_scheme=theme)
        expect(badges(tab, ".crowd .pin"), [("Mimes", GOLD), ("Retired Spies", BLUE)])
        tab.follow("Felix")
        tab.click("Tail")
        expect(badges(tab, "#suspect .pin"), [("Mimes badge", GOLD)])
        expect(badges(tab, ".notebook .pin"), [("Felix", GOLD), ("Mimes badge", GOLD)])
        tab.click("Accuse")
        expect(badges(tab, ".legend .pin"), [("Mimes", GOLD), ("Retired Spies", BLUE)])
        expect(badges(tab, "tbody .pin"), [("Mabel", BLUE), ("Felix", GOLD)])
        expect(badges(tab, ".spacing .pin"), [("0.91 m", GOLD), ("1.52 m", BLUE)])
