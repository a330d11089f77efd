# Wrong Convention, Right Ballroom

This is a people-watching game for the browser. A hotel has booked two conventions into one ballroom, and each crowd mingles by its own habits. One guest, the *stray*, wears one crowd's badge and behaves like the other. You watch the room from above, and try to find them.

## Run it

The game is written in Stet, whose pages are experimental, and it has been tried only in Chromium. You need Node 22.15 or later. The tests also need Chromium, and the scripts need Python 3.10 or later.

    stet run --watch     # serves the page, and prints its address
    stet test            # runs the tests
    stet test --scripts  # also runs the scripts in test/
    stet prove           # proves the claims
    stet release         # writes site/dist, to be served at the top of a site

## Play a round

1. Run `stet run --watch`, and add `?shift=1` to the address that it prints. "Morning coffee" opens, and a tape of the party starts to play.
2. Read the two cards. The Mimes stand nose to nose, settle in for long chats, gather in big circles and bustle. The Retired Spies keep their distance, say hello and move on, talk in pairs and amble.
3. Click a guest to follow them, or press N to step through the guests. Stop at Felix, who is a Mime, and press "Tail". Then do the same for Mabel, who has a Retired Spies badge. Your notebook now reads:

   | Guest | Spacing | Pauses | Company | Route | Pace |
   |-|-|-|-|-|-|
   | Felix | 0.94 m | 16.7 s | 3.2 | 74% | 2.1 m/s |
   | Mabel | 0.94 m | 17.0 s | 3.8 | 65% | 2.1 m/s |

4. Mabel mingles just like a Mime, so press "Accuse" while you're following her. The page says "Well spotted. It was Mabel!", and you earn three stars.

## The rules of play

### A shift

A *shift* has five rounds, which grow from 14 guests to 30 while the crowds grow more alike. Each round has a 90-second tape, which you can pause, scrub and speed up. You may rule out the guests who fit in, and you get one accusation. "How to play" lists the keys. T, X and K act once for each press, and the others repeat while they're held.

The cards have a line for each habit in which the crowds differ, but after the first round some are left for you to spot. A *tip* tells one more. The right guest earns three stars, less one for each tip that you buy. Habits are always told in the order of their five *measures*, which is spacing, pauses, company, route and pace. So if a measure has been passed over, the cards don't differ in it.

An innocent guest may resemble the other crowd in the habits that you've been told. The briefing and "How to play" warn of that, in the same words in every round.

A shift counts toward your best score from its fifth accusation, whether or not you press "Finish the shift". Its report names your rank, and lets you copy a link that gives a friend the same five rounds.

### Tails and the notebook

Each round has three *tails*, which cost no stars and can't be taken back. Tailing a guest again uses none, and a ruled-out guest can be tailed.

The notebook lists the guests in the order tailed, with their badges, five figures and stops, and gives no average or opinion. They keep their name tags in the room. Tags step aside for each other and for the guests that they name, where there's space.

A stop has its length and its commonest size of chat. Time alone is left out, a tie goes to the larger size, and a stop with no talk is "alone". A stray's stops needn't show their own crowd's company, even when company gives them away. Choosing a stop follows that guest and moves the tape to its start, still playing or paused, with the room in view.

### Hunches

A *hunch* is your guess at an untold line of the cards, with a different habit for each crowd. You may write one for each habit that's left to spot, and one to a measure. The form offers every measure that hasn't been told, even one that has been passed over. Turning to the notebook drops a half-written hunch.

A hunch can be changed or erased until the accusation. A tip erases any hunch on the measure that it tells, and if that leaves too many, the one last written or changed goes. Sending a hunch again unchanged doesn't make it the latest.

A hunch that matches both cards earns a *rosette*, whoever was accused. A shift has seven to win, and they never affect stars, rank or the best score.

### A clean sheet

Until the accusation, "Clean sheet" under the cards asks whether to wipe your notes for the round, which is free. That rules everyone back in, erases the hunches, even a half-written one, and empties the notebook. Nobody is followed or highlighted, and the page goes back to its first screen. The tape returns to 0:00 at the same speed, still playing or paused. You can take any number of clean sheets, but the button is disabled while there's no ruled-out guest, hunch or notebook entry.

Tips stay told and paid for, and no tail is returned. A guest who was wiped from the notebook can be tailed again without using one, even if none is left. The notebook lists only those who have been tailed since.

### The reveal

After the accusation, the reveal draws the stray's trail. You can choose any guest to see beside the stray, by a click, by N and P, or from the list, and a wrong pick starts out chosen. Their trail is green and dashed, and the plots ring them. Choosing one of the stray's stops moves the tape, and leaves that guest chosen. A trail's labels step aside for the stray and the chosen guest, where there's space.

The two guests' figures come first, then the stray's comparison with both crowds in each measure, and then the stops. A measure is a "Giveaway" if the cards differ in it. Otherwise it's "Not on the cards" if the crowds' averages are more than a noticeable gap apart, and a "Shared habit" if they aren't. That goes by the averages to the nearest millionth, and not by the rounded figures. The giveaways lead, and otherwise the measures keep their usual order.

## Saves, tabs and links

Your shift, with its tails, notebook, hunches and ruled-out guests, and your best score are saved in the browser at every move. A save that can't be read is passed over without a word, for a new shift with a best score of 0. One that was edited by hand is trusted if it can be read, whatever best score it gives.

**Other tabs** follow each move, but each has its own tape, followed guest and highlight. A tab that has missed another's move makes none of its own at the next press, and just catches up.

A clean sheet's question is withdrawn if another tab accuses or leaves the round, even if that tab has come back by a replay. After that tab's other moves it stays open, and wipes the notes as they then are. Only the tab that asked has its tape, followed guest and highlight reset.

**If the browser can't save,** a notice appears, and you can play on. A reload then undoes your unsaved moves, so it brings back wiped notes, or lets you accuse again. A new tail is refused with a message if the browser has an earlier save, because a reload would return it. Once there's room, the tab's next move saves them all. But if another tab has saved a move meanwhile, the unsaved ones give way to it, and the tab catches up and then saves as usual. Only opening the game in another tab isn't a move.

**A link** to another shift asks before it replaces yours, unless yours is finished or has no moves. "Start it" gives up only the shift that was asked about, however far another tab has played it since. If that has been replaced, even by a replay of the same number or while the tab slept, the press treats the link as if it had just been opened. So it asks again in words that fit, or goes ahead if there's nothing to lose. A damaged link opens your own shift, without a word.

A link to the saved shift opens it where it is, even at its report. To *replay* a shift, leave it for another and come back by its link. It then starts from the first round, with new tails and new accusations, and it counts toward your best score.

## Phones and displays

On a phone, the room, the tape's controls and "Accuse" share the first screen with the words "Cards" and "Notebook", so that each is one tap away. That holds at the usual text size, in an upright window from 320 by 660 pixels, and in a sideways one over 600 pixels wide. In a shorter upright window the room keeps a size that can be watched, and you scroll for the rest.

In high contrast, light or dark, every badge is still the gold circle or blue diamond that the guests wear, and a guest's stops still show as bars. If the browser's graphics restart, the room comes back by itself, and the tape and your notes stay as they were.

## What must always hold

1. Exactly one guest in a round wears the wrong badge.
2. A round is used only if it's fair, which means above all that the stray measures closer to the other crowd. The next section defines that.
3. Clothing and starting position never betray the answer.
4. Until the accusation, a round gives up the figures and stops of three guests at most, whatever you press, reload or do in a second tab. A replay is the exception.
5. Until then, the notebook tells only what the tape shows, and treats the stray like any guest. Nothing hints whether a hunch is right, apart from the order in which habits are told.
6. A clean sheet never changes the round's tape, stray, cards or stars at stake, an earlier round's result, or the best score.
7. A wiped hunch earns no rosette.
8. While the browser has room, any move that the page accepts survives a reload.
9. A link never replaces a shift with rounds left to play, and moves already made, unless the player agreed to lose that shift.
10. An older save opens with all that it held, and no other tails or hunches. A new shift or a friend's link starts with none.

## How a round is dealt

The guests are named, dressed, badged and placed by code that doesn't know the stray. The stray and the crowds' habits are two more separate draws. The party is then simulated and judged before it's shown, and simulated again until it's *fair*, which means all of these:

- The stray is strictly closer to the other crowd than to the one on their badge.
- Everyone else is closer to their own crowd. That also holds if you take them for the stray, and compare them with the rest by their badges.
- Everyone else is closer to their own crowd in at least one habit on the cards, though it may be an untold one.
- Each habit in which the crowds differ, taken alone, also puts the stray closer to the other crowd. So do its figures, when they're rounded as the reveal rounds them.
- The crowds noticeably differ in each habit that you can be told of, the way round that its words say.
- Where the crowds differ in company, told or not, each spends the most time talking in the size of chat on its card. The sizes are twos, threes, and four or more. The stray and time spent alone are left out, and a tie fails.
- Nobody walks for five seconds without getting a meter away, as guests who block each other would.

"Closer" adds up a guest's gaps from a crowd's averages in all five measures, whether or not they're on the cards. Each gap is scaled by one that we judged to be noticeable, and the stray counts toward neither average.

After 600 failed tries the page would cancel the party, and offer a new shift. In a sample of 40,000 rounds, 99% took at most 7 tries, and none took more than 43.

To keep their company, guests wait up to ten seconds for a circle to fill before their chat begins, and don't set out for one that's under way. So over many rounds a brief pause averages 6 to 8 seconds, and a long one 14 to 17, though one crowd's average in one round is often outside those ranges. Guests still visit the other crowd, and about two fifths of their talk is in mixed company.

Crowds that would seldom show their company aren't booked together. Pairs never meet rings of three. Where company is on the cards, rings of three never have brief pauses, and only pairs may amble along the walls. Rings of three are on the cards in about 23% of rounds.

## Known limits

- On a sideways phone 600 pixels wide or less, the bar covers the tape's controls and part of the room.
- In the smallest rooms, a label can cover the chosen guest.
- With larger browser text, the tape's slider can vanish.
- A dismissed notice that saving failed doesn't return while the storage stays full.

## What is proved, and what is only tested

The proofs cover how a round is dealt, and what each move does to a shift. That a click or a key makes the right move is only tested, and so is all that the page draws and saves. So no proof covers a reload or a second tab.

### Dealing

**The stray.** It's proved that the simulation is given the other crowd's habits for one guest, and their own crowd's for everyone else. How it moves them is only tested.

**Fairness** is checked on every deal. It's proved that no round gets past that check without being fair, and that its tape is the one that was measured. The proofs use exact averages and sums, and allow for every reading being half a millionth out, since it's rounded. They stop at the readings. Taking those from the tape, and telling who is talking with whom, are only tested, against answers worked out by hand and a plain model that rounds nothing.

It's only tested that a fair round is found at each of the five levels, and that the party is canceled if the search is cut short. Tests also check that a round has as many differing habits as its level says, and that each level's cards have each kind of company in at least a tenth of its rounds.

**Looks and places.** It's proved that a round keeps the guests, habits and stray that were drawn, however many tries it takes, and that its tape opens on their starting places. That the three draws are unrelated is only tested. At each level's size, 24 ways of guessing from the opening picture do about as well as chance, and so does each coat, skin, hair color, hairdo, badge and habit on a card. Tests read the pixels of each guest's coat, hand and head as each level opens, and of their coats as the tape plays.

**Keeping the answer.** The compiler lets only moves.stet, which takes the accusation, and the reveal ask a round who the stray is. So the code that paints the party, briefs you or names your suspect can't, and nor can it draw a part of the reveal. Only watching.stet and the reveal may make a notebook entry, and the code that makes it can't ask who the stray is. These limits are in package.stet. It's only tested that the reveal waits for the accusation, and that entries are made for the listed guests alone.

### Playing

**Tips.** It's proved that a crowd's card has its own habits and never the other's, that a tip costs a star just when it adds one to the count of habits told, and that none can be bought after the accusation. That the page shows each card under the right name is only tested.

**Tails.** It's proved that a round uses three at most, and uses one just for a new guest before the accusation. That guest, or a wiped one who is tailed again, goes last in the notebook, and nothing else changes. It's also proved that the notebook lists only guests that a tail was used on, that no move returns a tail, and that the next round starts with none used.

It's only tested that a reload, a second tab or a link to the shift under way returns no tail. Two tabs that save within a few milliseconds could get an extra one, since a browser has no lock on its storage.

**Stops.** Given the size of a guest's chat in each frame of a stop, it's proved that the right size is chosen for it. Finding the stops and those sizes is only tested, against the plain model.

**Hunches.** It's proved that hunches are limited, written and erased as "Hunches" says above, and that none changes after the accusation. It's also proved that the right answers are just the hunches whose two habits match the cards, that each hunch among the answers earns one rosette, and that stars depend on neither hunches nor rosettes. It's only tested that the page gives those rules the told measures and this round's answers, offers the habits that a card can show, adds up the rosettes, and marks none beforehand.

**A clean sheet.** It's proved that before the accusation it wipes all three kinds of note, and changes nothing else in the shift. An accusation straight after it earns no rosette, and after the accusation it does nothing. It's also proved that the page's step for a clean sheet runs only after a question has been answered. It's only tested that "Wipe them" is the one button that wipes, that the best score is left alone, that the tape and the room are reset, and when the button is disabled.

**The reveal.** It's proved that each measure is rightly called a "Giveaway", "Not on the cards" or a "Shared habit". It's only tested that the page shows those words in their order, prints the figures that were judged, and puts the stray's figure over their mark, whole and clear of the others.

**Scoring.** It's proved that a round's first accusation stands, that a round can't be skipped, that ruling a guest out changes no score, and that moving on keeps every result. An accusation is recorded as two names, your pick's and the stray's, and it's proved that each round in which they match adds three stars, less its tips. That the page records the right two names, that no two guests share one, and that the report gives the right rank are only tested.

**The best score.** It's proved that a move never lowers it, and raises it just when a shift with five accusations has more stars. That covers an older save from the fifth reveal. That a new shift or a link carries the best score over is only tested.

**Links.** Each shift has a serial, and it's proved that one which replaces another gets a higher serial. It's proved that a link replaces an unfinished shift with moves in it only if the one that the player agreed to lose had the same serial and number. If that had had its fifth accusation, so has the one that's lost. It's also proved that a link opens its shift if there's nothing to lose or the shift is just as they agreed to lose it, and that it changes nothing if its shift is the saved one. That the page passes on only a "Start it", with the shift that it asked about, and that the question's words fit, are only tested.

### The page

Tests play the example above, and read back the page's words, figures and plots, and pixels of the canvas. They compare what it saves with a plain model while storage fills and another tab plays.

They check that the room is no larger than the window, from 320 pixels wide or 360 high, and that a phone's first screen is whole. That depends on the font. In one as wide as DejaVu it needs 340 pixels across, which was checked by hand. That labels step aside is tested in a few sizes of room, but their lettering was checked by eye.

One script reads the pixels of the badges and bars with forced colors emulated. Another compares the room before and after it ends the graphics process, and a third has the browser refuse to copy a link.

## The code

- site/src/rules has the game, with no page in it. Begin at round.stet for the dealing, and at shift_moves.stet for the player's moves. fairness.stet defines a fair round for the claims, rounding.stet has their lemmas, and onlooker.tests is the plain model. Keep that definition and that model apart from the code that they check.
- site/src has the page's state. saving.stet keeps the save, game.stet deals its round, moves.stet makes the moves, and links.stet asks a link's question. playback.stet and watching.stet have what each tab keeps to itself.
- site/src/views has the markup, and site/src/paint draws on the canvas.
- site/layout.css has all that depends on the window's size. Start there if you add a button.
- A page test opens the game by helpers.tests, on a save from saves.tests. The scripts in test/ drive Chromium, for what a page test can't do to a browser.

A saved shift or a link holds only the shift's number, and not its rounds. So a change to the simulation changes the rounds that they give, and levels.tests then fails to say so.

The page uses Stet's look, icons, dialog, toasts, tabs, shortcuts and data_table. It leaves out zoomable, because the game is to watch the whole room at once, so on a phone the room is turned upright instead. It leaves out tooltips, because the name tags follow figures on a canvas, which aren't elements. Short lists of guests and habits are the browser's own selects, which suit a phone.
