# Reviews

Three of the bugs below are still open: the first review's 3 (a small phone held sideways) and 5 (a label over the chosen guest), and the second's 3 (larger text). The others are fixed. The owner has settled the gaps as the game stands, and README.md says each.

## 2027-01-08, at a862c22

I played the page in Chromium, by mouse, keys and touch, in some twenty sizes of window. I tried double presses, a held Enter, typing in the hunch form, clean sheets and tailing again, reloads, links, older and damaged saves, full storage, and second tabs that were live, frozen or pressing at once. I also laid out the reveal's labels for every round of shifts 1 to 40, in four small rooms. I read the rules against their claims, and saw no wrong stray, figure, star or rosette.

### Bugs, worst first

**1. A link's question, left open, throws away a different shift than the one that it asked about.**
- *Input:* At shift 1's fifth reveal, open `/?shift=2` in tab A. It asks "Start shift 2?", and says "This shift's stars have been counted toward your best score. You'll only miss its report." Leave that open. In tab B, finish the shift, start a new one and play to Cocktail hour. Then press "Start it" in A.
- *Right:* The new shift is kept, or the player is warned that they'll lose it. They agreed only to miss a report, and a link otherwise warns before it replaces a shift that's under way.
- *Seen:* A still says "You'll only miss its report". "Start it" replaces the new shift, and its three results and its notes are gone for good.

**2. After one failed save, a tab can stop saving for good, and lose whole rounds.**
- *Input:* At shift 1's Morning coffee, rule out Felix. Fill the site's storage, and rule out Jun, which can't be saved. Free the storage, and dismiss the notice. In a second tab, rule out Rosa, and close that tab. In the first, accuse Mabel, press "Next round", and reload.
- *Right:* The first tab catches up, as README.md says of a tab that has missed a move, and then saves, since there's room. Failing that, it says that these moves aren't being saved.
- *Seen:* It shows Luncheon and three stars, with no notice, and saves none of it. The reload goes back to Morning coffee with no stars. Such a tab also lets you accuse again in a round that the other tab has finished.

**3. On a small phone held sideways, the suspect's bar covers the tape's controls and part of the room.**
- *Input:* Open a round on a touch screen of 568 by 320, 592 by 336 or 600 by 360. A width of 601 is fine.
- *Right:* "Upright or sideways, the room, the tape's controls and 'Accuse' share the first screen", with the cards one tap away. README.md excepts only short upright windows.
- *Seen:* The bar hides Play, the slider, the speeds and the bottom 60 pixels of the room, which is a third of it at 568 by 320. "Cards" and "Notebook" are off the screen.

**4. A clean sheet wipes a later attempt's notes, if its tab slept while another left the round.** The last closing note suspected this.
- *Input:* At shift 1's Morning coffee, with Felix ruled out, press "Clean sheet" in tab A, and have the browser freeze A. In tab B, start `/?shift=2`, open `/?shift=1`, and rule out and tail Lupe. Wake A, and press "Wipe them".
- *Right:* Nothing is wiped. The ticket says so "if another tab accuses or leaves the round while the question is open".
- *Seen:* The question is still open. Lupe is ruled back in, and wiped from the notebook.

**5. In a small room, a label still hides the chosen guest.**
- *Input:* At 568 by 320, in shift 15's Cocktail hour, with Ada, Bea and Edie tailed, accuse Gus. Pause anywhere from 1:25 to 1:30. Or in shift 17's Luncheon, with Amir, Basil and Bea tailed, accuse Hugo and pause at 0:45.
- *Right:* No label hides the stray or the chosen guest, as the ticket and README.md say.
- *Seen:* "Gus, your pick" is drawn over Gus, and Hugo's tag over Hugo. It didn't happen with nobody tailed, or at 640 by 360, 667 by 375, 320 by 568 or 375 by 667.

### Gaps, for the owner to decide

- **Two links return a round's tails.** At shift 1's Morning coffee, tail three guests, start `/?shift=2`, and open `/?shift=1`. The same round has three new tails, so I read six guests' figures without accusing anyone. README.md calls that a replay, but also says that a round gives up three "whatever you press, reload or do in a second tab". A replay counts toward the best score.
- **With storage full, a reload gives a second accusation.** I accused Jun, was told that it was Mabel, reloaded, and accused Mabel for three stars. The page says that it couldn't save. A tail is refused in that state, but an accusation isn't.
- **A save that can't be read is dropped without a word.** With its last five bytes cut off, a new shift opened, and the best score went from 12 to 0. The old text stays in storage as `ballroom.unread`, where a player won't find it. A save edited to a best score of 99 is believed.
- **A half-written hunch is lost by a look at the notebook.** Choose a measure and one habit, press "Notebook" and then "Cards", and the form is gone.

README.md also names a race between two tabs' saves. Six tries at tailing in both at once gave no fourth guest.

## 2027-01-08, at 8cd3872

This one looked where the first didn't. The code is the same, so the first review's bugs are still open.

I dealt all 60,000 rounds of shifts 1 to 9,000 and 997,000 to 999,999, and went through every guest's figures and stops. No party was canceled, and no innocent guest's rounded figures were nearer the other crowd in every giveaway. The stray was spread evenly over the badges and the guest list.

In Chromium I tried the released page with high contrast, larger text, storage blocked, a restart of the graphics process, and double clicks on a processor slowed twenty times. I also tried Back and Forward, odd links, the keys after using each control and behind dialogs, long convention names in 24 sizes of window, and whether a trail's labels stay by their own stops. I saw no wrong stray, figure, star or rosette, and no lost work.

### Bugs, worst first

**1. The ballroom vanishes when the browser's graphics restart.**
- *Input:* Open `/?shift=1` in Chromium with an accelerated canvas, and restart its graphics process, as a driver's reset would. I used DevTools' `Browser.crashGpuProcess`, with `--use-gl=angle --use-angle=swiftshader --enable-unsafe-swiftshader --ignore-gpu-blocklist --enable-gpu-rasterization`.
- *Right:* The room comes back with the guests. A route is judged by the buffet and the walls.
- *Seen:* The guests play on over the page's dark background, with no floor, walls or buffet. It's still so at Luncheon, after accusing Mabel. Resizing the window brings the room back.

**2. In high contrast, every badge outside the room is invisible.**
- *Input:* Turn on forced colors, as a Windows contrast theme does. I used DevTools' emulation of `forced-colors: active`. Open `/?shift=1`, and accuse Felix.
- *Right:* Each card shows its crowd's badge, and the reveal shows which crowd a figure belongs to. The game is to match badges with habits.
- *Seen:* There's a blank in place of each badge, though the guests in the room still wear gold and blue. Neither card shows which is its own, so you have to find out by "Highlight" or by following someone. At the reveal, the legend has no key for the plots' marks, and "0.91 m" and "1.52 m" have neither a badge nor a crowd's name.

**3. With the browser's text set larger, the tape's slider disappears.**
- *Input:* Set Chromium's font size to "Very large", which is 24 pixels, and open `/?shift=1` at 960 by 1000. Press N.
- *Right:* The tape can be scrubbed, as README.md says, and no button covers a card.
- *Seen:* The slider is 0 pixels wide, "Accuse" lies over the Mimes' card, and the room is only 297 by 194. The slider is also gone at 640 by 360 with "Large", which is 20 pixels.

**4. On a phone 360 pixels wide, each round opens with no sign of the cards.**
- *Input:* Open a round on a touch screen of 360 by 700, 740, 780 or 800, with nobody followed.
- *Right:* "Cards" and "Notebook" are in view, as they are at 390 by 800. README.md puts them one tap away, except in windows under about 660 high.
- *Seen:* The suspect's bar takes four lines of text, and both words are below the screen's edge, with only the tops of their letters showing. So a new player is told to pick a guest without seeing that there are cards. They come into view once a guest is followed. The wrapping depends on the font.

### Gaps, for the owner to decide

- **The told habits give away which hunches can't be right.** They're always the first in the order spacing, pauses, company, route, pace. Shift 5's Luncheon tells pauses and company, so the two left must be route and pace, though the form offers spacing first. A third of Luncheons and Afternoon teas, and half of Cocktail hours, rule out a measure in that way. README.md says that nothing hints whether a hunch is right.
- **A finished shift's own link shows its answers, and doesn't replay it.** Finish shift 1, and open `/?shift=1`. You get the report again, with all five strays' names. So a friend on the same browser is shown the answers. README.md speaks of "a shift that you replay by its link".
- **A damaged link is ignored without a word.** `/?shift=5.` and `/?shift=5)` open your own shift. The page doesn't show a shift's number, so you may think that you're playing your friend's.
- **A stray's stops needn't show the company that gives them away.** In shift 12's gala, Suki belongs with those who "Form rings of three", and all four of Suki's stops say "chat of 2". In 276 of the 60,000 rounds, no stop of the stray's has the company on their real crowd's card. In shift 997736's Afternoon tea, every one of Milo's has the company on the card of the badge that Milo wears.
- **A brief pause can be longer than another round's long one.** README.md says 6 to 8 seconds, and 14 to 17. That's so over all rounds, but one crowd's average runs from 4.3 to 13.3 seconds for "Say hello and move on", and from 11.9 to 21.8 for "Settle in for long chats". Over half of the brief ones are outside README.md's range, such as 10.7 s at shift 1's Luncheon. The notebook gives no average to compare with.
