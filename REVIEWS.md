# Reviews

## 2027-01-08, at a862c22

I played the page in Chromium, by mouse, keys and touch, in some twenty sizes of window. I tried double presses, a held Enter, typing in the hunch form, clean sheets and tailing again, reloads, links, older and damaged saves, full storage, and second tabs that were live, frozen or pressing at once. I also laid out the reveal's labels for every round of shifts 1 to 40, in four small rooms. I read the rules against their claims, and saw no wrong stray, figure, star or rosette.

### Bugs, worst first

**1. A link's question, left open, throws away a different shift than the one that it asked about.**
- *Input:* At shift 1's fifth reveal, open `/?shift=2` in tab A. It asks "Start shift 2?", and says "This shift's stars have been counted toward your best score. You'll only miss its report." Leave that open. In tab B, finish the shift, start a new one and play to Cocktail hour. Then press "Start it" in A.
- *Right:* The new shift is kept, or the player is warned that they'll lose it. They agreed only to miss a report, and a link otherwise warns before it replaces a shift that's under way.
- *Seen:* A still says "You'll only miss its report". "Start it" replaces the new shift, and its three results and its notes are gone for good.

**2. After one failed save, a tab can stop saving for good, and lose whole rounds.**
- *Input:* At shift 1's Morning coffee, rule out Felix. Fill the site's storage, and rule out Jun, which can't be saved. Free the storage, and dismiss the notice. In a second tab, rule out Rosa, and close that tab. In the first, accuse Mabel, press "Next round", and reload.
- *Right:* The first tab catches up, as README.md says of a tab that has missed a move, and then saves, since there's room. Failing that, it says that these moves aren't being saved.
- *Seen:* It shows Luncheon and three stars, with no notice, and saves none of it. The reload goes back to Morning coffee with no stars. Such a tab also lets you accuse again in a round that the other tab has finished.

**3. On a small phone held sideways, the suspect's bar covers the tape's controls and part of the room.**
- *Input:* Open a round on a touch screen of 568 by 320, 592 by 336 or 600 by 360. A width of 601 is fine.
- *Right:* "Upright or sideways, the room, the tape's controls and 'Accuse' share the first screen", with the cards one tap away. README.md excepts only short upright windows.
- *Seen:* The bar hides Play, the slider, the speeds and the bottom 60 pixels of the room, which is a third of it at 568 by 320. "Cards" and "Notebook" are off the screen.

**4. A clean sheet wipes a later attempt's notes, if its tab slept while another left the round.** The last closing note suspected this.
- *Input:* At shift 1's Morning coffee, with Felix ruled out, press "Clean sheet" in tab A, and have the browser freeze A. In tab B, start `/?shift=2`, open `/?shift=1`, and rule out and tail Lupe. Wake A, and press "Wipe them".
- *Right:* Nothing is wiped. The ticket says so "if another tab accuses or leaves the round while the question is open".
- *Seen:* The question is still open. Lupe is ruled back in, and wiped from the notebook.

**5. In a small room, a label still hides the chosen guest.**
- *Input:* At 568 by 320, in shift 15's Cocktail hour, with Ada, Bea and Edie tailed, accuse Gus. Pause anywhere from 1:25 to 1:30. Or in shift 17's Luncheon, with Amir, Basil and Bea tailed, accuse Hugo and pause at 0:45.
- *Right:* No label hides the stray or the chosen guest, as the ticket and README.md say.
- *Seen:* "Gus, your pick" is drawn over Gus, and Hugo's tag over Hugo. It didn't happen with nobody tailed, or at 640 by 360, 667 by 375, 320 by 568 or 375 by 667.

### Gaps, for the owner to decide

- **Two links return a round's tails.** At shift 1's Morning coffee, tail three guests, start `/?shift=2`, and open `/?shift=1`. The same round has three new tails, so I read six guests' figures without accusing anyone. README.md calls that a replay, but also says that a round gives up three "whatever you press, reload or do in a second tab". A replay counts toward the best score.
- **With storage full, a reload gives a second accusation.** I accused Jun, was told that it was Mabel, reloaded, and accused Mabel for three stars. The page says that it couldn't save. A tail is refused in that state, but an accusation isn't.
- **A save that can't be read is dropped without a word.** With its last five bytes cut off, a new shift opened, and the best score went from 12 to 0. The old text stays in storage as `ballroom.unread`, where a player won't find it. A save edited to a best score of 99 is believed.
- **A half-written hunch is lost by a look at the notebook.** Choose a measure and one habit, press "Notebook" and then "Cards", and the form is gone.

README.md also names a race between two tabs' saves. Six tries at tailing in both at once gave no fourth guest.
