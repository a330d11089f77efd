# Wrong Convention, Right Ballroom

A people-watching game. A hotel has booked two conventions into one ballroom, and each crowd mingles by its own habits. One guest, the *stray*, wears one crowd's badge and behaves like the other.

Watch the 90-second tape, which you can pause, scrub and speed up. Click a guest to follow them, rule out those who fit in, and accuse the one who doesn't. The reveal draws the stray's trail, and compares their spacing, pauses, company, route and pace with both crowds. "How to play" lists the keys. T, X and K act once for each press, and the others repeat while they're held.

A shift has five rounds, which grow from 14 guests to 30 while the crowds grow more alike. The right guest earns three stars, less one for each tip that you buy. Your shift, with its tails, notebook, hunches and ruled-out guests, and your best score are kept in the browser. At the end you can copy a link that gives a friend the same five rounds.

    stet run --watch    # serves the page
    stet test           # needs Node 22.15 or later, and Chromium
    stet test --scripts # also runs those in test/, which need Python 3.10 or later
    stet prove
    stet release        # writes site/dist, to be served at the top of a site

It's written in Stet, whose pages are experimental. It has been tried only in Chromium.

## Saves, tabs and links

Every move is saved at once, and other tabs follow it. A tab that has missed another's move makes none of its own at the next press, and just catches up.

**If the browser can't save,** a notice says so, and you can play on. An accusation is allowed, though a reload then undoes it and lets you make another. Once there's room, the tab's next move saves them all. But if another tab has saved a move meanwhile, the unsaved ones give way to it, and the tab catches up and then saves as usual. Only opening the game in another tab isn't a move.

**A link** to another shift asks before it replaces yours, unless yours is finished or has no moves. "Start it" gives up only the shift that was asked about, however far another tab has played it since. If that has been replaced, even by a replay of the same number or while the tab slept, the press treats the link as if it had just been opened. So it asks again in words that fit, or goes ahead if there's nothing to lose.

A link to the saved shift opens it where it is, even at its report. To *replay* a shift, leave it for another and come back by its link. It then starts from the first round, with new tails and new accusations.

A save that can't be read is passed over without a word, for a new shift with a best score of 0. So is a damaged link, which opens your own shift.

These must always hold:

- While the browser has room, any move that the page accepts survives a reload.
- A link never replaces a shift with rounds left to play, and moves already made, unless the player agreed to lose that shift.

## The notebook

**Tails.** Each round has three, which cost no stars and can't be taken back. Tailing a guest again uses none, and a ruled-out guest can be tailed. Guests in the notebook keep their name tags, and no tag covers another or the guest that it names.

The notebook lists them in the order tailed, with their badges, five figures and stops, and gives no average or opinion. A stop has its length and its commonest size of chat. Time alone is left out, a tie goes to the larger, and a stop with no talk is "alone". A stray's stops needn't show their own crowd's company, even when it's a giveaway. Choosing a stop follows that guest and moves the tape to its start, still playing or paused, with the room in view.

**Hunches.** You may write one for each habit that's left to spot, on a measure that hasn't been told, with a different habit for each crowd. There's one to a measure, and it can be changed or erased until the accusation. A tip erases any hunch on the measure that it tells. If that leaves too many, the one last written or changed goes. A hunch that matches both cards earns a rosette, whoever was accused. A shift has seven to win, and they never affect stars, rank or the best score.

Turning to the notebook drops a half-written hunch. Habits are always told in the order spacing, pauses, company, route, pace. So if a measure has been passed over, the cards don't differ in it, though the form still offers it.

**A clean sheet.** Until the accusation, "Clean sheet" under the cards asks whether to wipe your notes for the round. That rules everyone back in, erases the hunches, even a half-written one, and empties the notebook. Nobody is followed or highlighted, and the tape returns to 0:00 at the same speed, still playing or paused. The page goes back to its first screen. A clean sheet costs no stars, can be had any number of times and is saved. Tips stay told and paid for. The button is disabled while there's no ruled-out guest, hunch or notebook entry.

*It returns no tail,* since a round gives up three guests at most. A guest who was wiped from the notebook can be tailed again without using one, even if none is left. The notebook lists only those tailed since, in that order.

If another tab accuses or leaves the round, the question is withdrawn, even if that tab has come back by a replay. After that tab's other moves it stays open, and wipes the notes as they then are. Each tab has its own tape, followed guest and highlight, and only those of the tab that asked are reset. A tab that has missed another's move wipes nothing, and just catches up. If the browser can't save, a reload brings the notes back.

**After the accusation** you can choose any guest, to see their figures, stops and trail beside the stray's. Click them, use N and P, or pick them from the list. A wrong pick starts out chosen. Their trail is green and dashed, and the plots ring them. Choosing one of the stray's stops there moves the tape, and leaves that guest chosen.

The two guests' figures come first, then the comparisons with the crowds, and then the stops. The giveaways lead the comparisons, and otherwise their order is spacing, pauses, company, route and pace. A trail's labels step aside for the stray and the chosen guest, though in the smallest rooms one can still cover them.

**On a phone,** upright or sideways, the room, the tape's controls and "Accuse" share the first screen, with the words "Cards" and "Notebook", so that each is one tap away. In an upright window under about 660 pixels high, the room keeps a size that can be watched, and you scroll for the rest. A sideways one has to be over 600 pixels wide.

**In high contrast,** light or dark, every badge is still the gold circle or blue diamond that the guests wear, and a guest's stops still show as bars.

**If the browser's graphics restart,** the room comes back by itself, and the tape and your notes stay as they were.

These must always hold:

- Until the accusation, a round gives up the figures and stops of three guests at most, whatever you press, reload or do in a second tab. A replay is the exception, since it has new tails.
- Until then, the notebook tells only what the tape shows. It treats the stray like any guest, and nothing hints whether a hunch is right, except that the order in which habits are told can rule out a measure.
- A clean sheet never changes the round's tape, stray, cards or stars at stake, an earlier round's result, or the best score.
- A wiped hunch earns no rosette.
- An older save opens with all that it held, and no other tails or hunches. A new shift or a friend's link starts with none.

Two cases that the notebook's ticket left open:

- If the browser has a save but can't write a new one, a tail is refused with a message, because a reload would return it.
- Sending a hunch again unchanged doesn't make it the latest.

## The rules that it keeps

The proofs cover how a round is dealt, and what each move does to a shift. That a click or a key makes the right move is only tested, and so is all that the page draws and saves. So no proof covers a reload or a second tab.

**Exactly one guest wears the wrong badge.** It's proved that in every round the simulation is given the other crowd's habits for one guest, and their own crowd's for everyone else. How it moves them is only tested.

**A round is used only if the stray measures closer to the other crowd.** This is checked on every deal: each round is simulated and judged before it's shown, and simulated again if it fails. It's proved that no round gets past that check without these being true:

- The round's tape is the one that was measured.
- The stray is strictly closer to the other crowd than to the one on their badge.
- Everyone else is closer to their own crowd. That also holds if you take them for the stray, and compare them with the rest by their badges.
- Everyone else is closer to their own crowd in at least one habit on the cards. In the others, which may be the only ones that you've been told, they can look like the other crowd.
- Each habit in which the crowds differ, taken alone, also puts the stray closer to the other crowd. So do its figures, when they're rounded as the reveal rounds them. That the reveal prints those figures is only tested.
- The crowds noticeably differ in each habit that you can be told of, the way round that its words say.
- Nobody walks for five seconds without getting a meter away, as guests who block each other would.

"Closer" adds up a guest's gaps from a crowd's averages in all five measures, whether or not they're on the cards, each scaled by a gap that we judged to be noticeable. The stray counts toward neither average. The proofs use exact averages and sums, and allow for every reading being half a millionth out, since it's rounded. They stop at the readings. Taking those from the tape is only tested, against answers worked out by hand and a plain model that rounds nothing.

That a fair round is found at all is only tested, at each of the five levels. After 600 failed tries the page would cancel the party and offer a new shift, which is tested by cutting the search short. In a sample of 40,000 rounds, 99% took at most 7 tries, and none more than 43.

**A card's company is the company that its crowd most often talks in.** Where the crowds differ in company, told or not, the time that each crowd's guests spend talking is added up for twos, threes, and four or more. The stray and time spent alone are left out. The card's size has to come first, and a tie fails. This too is checked on every deal, and it's proved that no round gets past without it. Telling who is talking with whom is only tested.

To keep their company, guests wait up to ten seconds for a circle to fill before their chat begins, and don't set out for one that's under way. So over many rounds a brief pause averages 6 to 8 seconds, and a long one 14 to 17. One crowd's average in one round is often outside those ranges. Guests still visit the other crowd, and about two fifths of their talk is in mixed company.

Crowds that would seldom show their company aren't booked together. Pairs never meet rings of three. Where company is on the cards, rings of three never have brief pauses, and only pairs may amble along the walls. It's tested that each level's cards have all three kinds of company in at least a tenth of its rounds. Rings of three are on them in about 23%.

**The reveal's words.** It's proved that a habit is a "Giveaway" just when the cards differ in it. Otherwise it's "Not on the cards" if the crowds' averages are more than a noticeable gap apart, and a "Shared habit" if they aren't. That goes by the averages to the nearest millionth, and not by the rounded figures. It's only tested that the page shows those words and puts the giveaways first, and that the stray's figure is over their mark, whole and clear of the others.

**Clothing and starting position never betray the answer.** The guests are named, dressed, badged and placed by code that doesn't know the stray, and the stray and the crowds' habits are two more separate draws.

- It's proved that the round keeps those very guests, those habits and that stray however many tries it takes, and that its tape opens on their starting places.
- That the three draws are unrelated is only tested. At each level's size, 24 ways of guessing from the opening picture do about as well as chance, and so does each coat, skin, hair color, hairdo, badge and habit on a card.
- The compiler lets only game.stet, which takes the accusation, and the reveal ask a round who the stray is. So the code that paints the party, briefs you or names your suspect can't, and nor can it draw a part of the reveal. The limits are in package.stet. That the reveal waits for the accusation is only tested.
- That guests are drawn in the looks that they were dealt is only tested, by pixels of each guest's coat, hand and head as each level opens, and of their coats as the tape plays.

**Tips.** It's proved that a crowd's card has its own habits and never the other's, and that a tip costs a star just when it adds one to the count of habits told. That a round has as many differing habits as its level says, and that the page shows each card under the right name, are only tested.

**Tails.** It's proved that:

- A round uses three at most. One is used just when the guest hasn't been tailed before, a tail is left and nobody has been accused.
- That guest, or a wiped one who is tailed again, goes last in the notebook, and nothing else changes.
- The notebook lists only guests that a tail was used on.
- No other move returns a tail, not even a clean sheet, and the next round starts with none used.

The compiler lets only watching.stet and the reveal make a notebook entry, from code that can't ask who the stray is. It's only tested that the page makes entries for the listed guests alone, and that a reload, a second tab or a link to the shift under way returns no tail. A replay does give the same round three new ones. Two tabs that save within a few milliseconds could also get an extra tail, since a browser has no lock on its storage.

**Stops.** Given the size of a guest's chat in each frame of a stop, it's proved that the commonest is chosen, with time alone left out and a tie going to the larger. Finding the stops and those sizes is only tested, against the plain model.

**Hunches.** It's proved that:

- A round never has two hunches on one measure, or more than it has habits left to spot, and none changes after the accusation.
- Hunches are written, and erased by a tip, as "The notebook" says above.
- The right answers are just the hunches whose two habits match the cards.
- Each hunch among the answers earns one rosette, and stars depend on neither hunches nor rosettes.

It's only tested that the page gives those rules the measures that have been told and this round's answers. Tests also check that it offers the habits that a card can show, adds up the rosettes, and marks none beforehand.

**A clean sheet.** It's proved that before the accusation it leaves no ruled-out guest, hunch or notebook entry, and changes nothing else in the shift: not its number, round, tips, tails, stars or earlier results. An accusation straight after it earns no rosette, and after the accusation it does nothing. It's also proved that the page's step for a clean sheet runs only after a question has been answered. That "Wipe them" is the answer that wipes, and that no other button wipes your notes, are only tested. Tests also check that it leaves the best score alone, that it resets the tape and the room, and when the button is disabled.

**Look-alikes.** An innocent guest may resemble the other crowd in the habits that you've been told. The briefing and "How to play" warn of that, in the same words in every round, which is only tested.

**The best score.** A shift counts toward it from its fifth accusation, whether or not you press "Finish the shift". A replay counts too. It's proved that a move never lowers the best score, and raises it just when a shift with five accusations has more stars. That covers an older save from the fifth reveal. That a new shift or a link carries the best score over is only tested.

**Links.** Each shift has a serial, and it's proved that one which replaces another gets a higher serial. It's proved that a link replaces an unfinished shift with moves in it only if the one that the player agreed to lose had the same serial and number. If that had had its fifth accusation, so has the one that's lost. It's also proved that a link opens its shift if there's nothing to lose or the shift is just as they agreed to lose it, and that it changes nothing if its shift is the saved one. That the page passes on only a "Start it", with the shift that it asked about, and that the question's words fit, are only tested.

**Scoring.** It's proved that a round's first accusation stands, that a round can't be skipped, and that no tip can be bought after the accusation. It's also proved that ruling a guest out changes no score, and that moving on keeps every result. An accusation is recorded as two names, your pick's and the stray's, and it's proved that each round in which they match adds three stars, less its tips. That the page records the right two names, and that no two guests share one, are only tested. A save that was edited by hand is trusted if it can be read, whatever best score it gives.

**The page.** Tests check that it ignores a move from a tab that has missed another tab's, and compare what it saves with a plain model while storage fills and another tab plays. They read back its figures, its plots and pixels of the canvas, and check that the room fits windows from 320 pixels wide or 360 high, and that the first screen is whole in upright windows from 320 by 660. That depends on the font, and in one as wide as DejaVu it needs 340 pixels across, which was checked by hand. It's tested, in a few sizes of room, that the canvas's labels don't cover each other, that a name covers no guest who is named, and that none covers the stray or the chosen guest, but their lettering was checked by eye. A script reads the pixels of the badges and bars with forced colors emulated, and another compares the room before and after it ends the graphics process.

## Known limits

- On a sideways phone 600 pixels wide or less, the bar covers the tape's controls and part of the room.
- In the smallest rooms, a label can cover the chosen guest.
- With larger browser text, the tape's slider can vanish.
- A dismissed notice that saving failed doesn't return while the storage stays full.

## The code

- site/src/rules has the game, with no page in it. Begin at round.stet, and for the player's moves at shift.stet. fairness.stet defines a fair round for the claims, and rounding.stet has their lemmas. onlooker.tests is the plain model. Keep that definition and that model apart from the code that they check.
- site/src/paint draws on the canvas.
- site/src/views has the markup, and game.stet, playback.stet and watching.stet have the state.
- test has scripts that drive Chromium, for what a page test can't do to a browser.

A saved shift or a link holds only the shift's number, and not its rounds. So a change to the simulation changes the rounds that they give, and levels.tests then fails to say so.

The page uses Stet's look, icons, dialog, toasts, tabs, shortcuts and data_table. It leaves out zoomable, because the game is to watch the whole room at once, so on a phone the room is turned upright instead. It leaves out tooltips, because the name tags follow figures on a canvas, which aren't elements. Short lists of guests and habits are the browser's own selects, which suit a phone.
