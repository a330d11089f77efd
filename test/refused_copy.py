#!/usr/bin/env python3
"""If the browser won't copy a challenge, its link is shown, and stays for the player to copy."""
import sys
import time

sys.dont_write_bytecode = True
from devtools import open_tab

with open_tab() as tab:
    tab.visit("/?shift=1", width=640, height=600)
    for button in 4 * ["Next round"] + ["Finish the shift"]:
        for label in ["Next guest", "Accuse", button]:
            tab.click(label)

    tab.send("Browser.setPermission", permission={"name": "clipboard-write"}, setting="denied")
    tab.click("Challenge a friend")
    notice = f"This browser wouldn’t copy it. The link is {tab.origin}/?shift=1"
    is_shown = f"document.body.innerText.split('\\n').includes({notice!r})"
    tab.wait_for(is_shown)
    time.sleep(15)
    assert tab.run(is_shown), "the notice has gone"
