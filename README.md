# The Kite That Unravels

A puzzle in nine back yards, with fresh washing every day. A kite wants to reach a cloud, and steals the string that it lacks from the washing, one stripe at a time. Get there in as few thefts as you can, and spare Grandmother's pink cardigan.

Point at a loose thread to see what it would gain and what would fall, and click to pull it. With a finger, tap once to look and again to pull. The threads are also listed as buttons, for the keyboard, with the reason why any can't be pulled yet. **U** undoes a theft or a restart, **R** restarts, **H** asks Grandmother for a hint, and **?** shows the rules. The letter shortcuts need a Latin keyboard layout.

To be rid of one wasted theft and keep the rest, press it under **Stolen so far**.

**Fresh washing,** beside the nine, makes a yard for any load and number. Type a number and press Enter, or press Today, and use Copy link to send the same yard to a friend.

    stet run --watch               # serves the page, and prints its address
    stet prove --thorough          # proves the claims
    stet test --thorough --scripts # runs the tests, which need Node 22.15, Chromium and Python 3

It's HTML and SVG, written in Stet. Stet's pages are experimental, and this one has been tried only in Chromium.

## The rules

### What must always hold

The first three are from [SPEC.md](SPEC.md).

1. The string gains exactly as many lengths as the stitches removed.
2. Knitting falls only when no chain of stitches joins it to a clothespin.
3. The kite never visits a thread beyond its present reach.
4. The string is never drawn through hanging knitting, and the kite is never farther away than the string that it has so far. Knitting on a bouncing line counts as being where it will come to rest.
5. Restart and then Undo gives back the very position that there was, with the same thefts in the same order.
6. Giving a stripe back leaves the game just as if that theft had never been made. It never costs another theft or a best score.
7. One press of any key takes back one thing at most, and a double click gives back one stripe at most. A shortcut acts once for each press, however long it's held and however quickly the presses come.
8. Nothing done in one yard changes another's attempt, offer or score.
9. Every fresh yard can be won with the cardigan whole, and its par is the fewest thefts that do it.
10. Every load and number gives a fresh yard, and always the same one: on any device, on any day, whatever was played before, and whether the page's requests are answered, fail or hang.
11. The page is silent while the sound is off. A tune or a ringing note stops within a tenth of a second, even if another tab turns the sound off, and doesn't come back when it's turned on.

**Fresh yards must never change.** Links and saves name one only by its load and number. So any change to how yards are made or judged, down to the order of the search, would change what they lead to. A test in maker.tests holds 93 of them fixed.

### The puzzle

12. Stitches are joined if they share a side, even across garments. Wool that falls is lost, and not every stripe has a loose thread.
13. Reach is a straight line from the child's hand, with no width, and hanging knitting blocks it. That's judged before each move.
14. A line sags in proportion to the stitches that hang from it.
15. You win as soon as the middle of the cloud is in reach. Unraveling or dropping any of the cardigan stops the game until you undo it, or give that stripe back.
16. Par earns three stars, up to two more thefts earn two, and any other win earns one. Hints, Undo and giving a stripe back are free. Fresh yards don't count toward the 27 stars of washday, which is the nine yards.

### Giving a stripe back

17. Pressing a theft under "Stolen so far" gives its stripe back, in any yard, even if the game is won or the cardigan is ruined. The other thefts stay in their order, any hint is dropped, and a win earns the stars of the fewer thefts. Undo then takes back the last theft that stayed, and doesn't steal the stripe again. The focus goes to the next theft in the list, or else to the one before, or else to the panel.
18. Rules 3, 13 and 15 hold for the thefts that stay. So a stripe can't be given back if, without it, a later theft would have been too far, or hidden, or would have come after the win. The page names the first such theft, and says what would have stopped it.
19. A refusal to give a stripe back changes nothing, and a toast says why. The toast goes after 10 seconds, or as soon as the game changes.

### What's remembered

20. The browser remembers a best score and an attempt for each yard, fresh or one of the nine. The attempt is the game as it stands, finished or not, without any stripe that was given back. Each tab reloads to its own game. A new tab, or one that goes to a yard where it has no thefts, takes up the attempt that was played last. Each tab also has its own *offer* to take back a Restart in each yard, which outlasts a reload, and ends for good once that tab shows a theft there.

### Time and motion

21. Undo, Restart, giving back, a change of yard and a theft with reduced motion are instant. Any other theft keeps the kite busy for up to 2 seconds, and all is at rest within 3. While it's busy, no thread can be pulled and no stripe can be given back. The next theft then goes on from where the kite is.
22. The kite flies straight where the way is clear, and otherwise reels in, swings past and pays out again. The stolen stripe, and knitting that's about to fall, are in the way until the last stitch has run out, so the kite may wait for that.

### Fresh washing

23. A fresh yard has a load and a number from 1 to 999999, and plays by the same rules as the nine. A Light load has one line and a par of 3 or 4, a Full one has two and a par of 5 or 6, and a Heavy one has two or three and a par of 7 to 9. The pars take turns from No. 1, so Heavy's go 7, 8, 9, 7 and so on.
24. It has one cardigan, and no two garments of the same name. At least two first thefts spare the cardigan. Always taking the biggest gain that spares it never wins at par, however ties are broken.
25. Wherever its lines come to rest, its hanging stitches are between the walls, above the lawn, and off each other, the people and the cloud.
26. It's the first of up to 1,920 seeded drafts that passes every check. If none did, it would borrow the washing of its load's first number with the same par.
27. In each load, Nos. 1 to 30 all differ in more than color. Between them they show every kind of garment, every sky, each of the load's pars, the child on the lawn and on a balcony, and a cardigan with no pins of its own.

### Choosing a yard

28. "Fresh washing" opens the fresh yard that this tab showed last, or else today's Light load. "Next yard" opens the load's next number.
29. Today's number counts days by the device's own calendar. 1 January 2027 is No. 1, as is any earlier day, and midnight never changes the yard on show. For both the days and "Next yard", No. 1 follows No. 999999.
30. The address ends as in `?yard=heavy-8` just while a fresh yard is chosen. That link opens the yard, and carries no thefts or score. Choosing a yard adds nothing to the browser's history.
31. A link has to be spelled as the page spells it, so `light-08` is a bad one. A typed number may have spaces around it or zeros before it, and is taken at Enter or on leaving the field. A bad link or number says "There’s no such yard", and changes nothing.
32. A fresh yard is ready within 10 seconds, and most within 2. Its title and address show at once, but it counts as shown only when it's ready. Meanwhile the page still responds, the last choice of yard wins, and Undo, Restart and Hint do nothing. An answer that comes late changes nothing.

### What the page shows

33. A stripe's name gives its color if its garment's name doesn't, as in "cream upper band" or "other brown panel". The cardigan's stripes have no color in their names.
34. Once there's a theft, "Stolen so far" lists the thefts in order, each with its stripe's color, name and gain. It comes after any ending card, and before the threads.
35. Of the threads in reach, those that would unravel or drop any of the cardigan are listed last. Of the rest, the hidden ones come first, and then those that lack the fewest lengths. The cardigan's own follow all of those, in the same order among themselves. A thread that's both hidden and too far counts as too far, and ties keep the order in which the washing was hung out.
36. When a theft brings on an ending card, the page scrolls once, to show the whole card and the picture, or the card alone if the window can't hold both. A card that comes by a reload, an Undo, giving back or a change of yard scrolls nothing.
37. An earned star is solid and an unearned one is hollow, wherever they're shown, and in every theme.
38. With forced colors, the string's bar and the swatches keep their wools' colors. The chosen yard, the chosen load and the hinted thread are filled with the theme's highlight.

## What's proved

These hold for any yard, and not just the nine. The claims have their own definitions of "joined", "in the way" and "allowed", which call none of the game's code. Most of those are in rules.stet.

The proofs share two gaps:

- They cover what the game works out. That a press asks for the right thing, and that the page then shows the answer and saves it in the browser, is only tested.
- They don't rule out a panic, or work that never ends. A theft, the list of threads and each step of a hint's search are proved to end, but the whole search isn't.

**A theft**

- A thread can be pulled just when the game isn't over, its stripe is still up, it's within the reach that the kite has before the move, and no point of the string would touch a hanging stitch.
- A theft adds one length for each stitch of its stripe, and the string is always its first length plus the stitches unraveled so far.
- After a theft, each other stitch that was hanging falls if no chain of stitches that share a side joins it to a pin, and stays up if one does. Nothing that has gone comes back.
- A stripe is never unraveled or dropped in part.
- The same thefts leave the same washing and string, in whatever order they can be made.
- Each line sags in proportion to what still hangs from it, rounded down. A theft lowers no part of any line, and leaves the other lines where they were, with all their washing.

**Winning, and hints**

- A game is won just when the whole cardigan is up, and the cloud is in reach and in the clear.
- A hint names the next theft of a shortest win from the player's position, and how many thefts that takes. Grandmother says "You can’t get there from here" only when no further thefts win.
- Recording a win never makes a best score worse, and changes no other yard's.

**Going back**

- Undo gives back the very position that there was before the last theft.
- After a Restart, and while its offer stands (rule 20), Undo gives back the very position that there was, with the same thefts in the same order.
- Once the kite is free, a stripe can be given back just when the other thefts could all have been made without it, in their order. The game is then the very one that those thefts lead to, and nothing that was hanging has come down.
- A refusal names the first theft that couldn't have been made, and is right about whether you'd have won before it. Any other reason that it gives, too far or hidden, is only tested.

**Saved games**

- Leaving a yard keeps its saved attempt, and any offer to take back a Restart. Saving a move or a Restart changes only that yard's.
- Saving a game that has a theft ends its yard's offer, and saving one that has none keeps it.
- A saved game loads as the same yard, fresh or one of the nine, in the very position that was saved. One that's been edited is followed up to the first theft that the rules refuse. Which tab's save is loaded (rule 20) is only tested.

**Fresh yards**

- Each has just one name for links and saves, such as `heavy-8`, which leads back to it and to no other yard. So no two yards share a score or an attempt.
- Its par is in its load's range, and its load's next number is one more, or 1 after 999999.
- Making one comes to an end, and uses nothing but its load and number. The yard is checked as it's made, as the next section says.

**What's worked out for the page to show**

- "Threads in reach" has just the threads that can be pulled. Each has its true gain, the number of stitches that would fall, and a warning just if it would harm the cardigan.
- Each thread has its own stripe's name, color and place.
- Those that would harm the cardigan come last in "Threads in reach", and the cardigan's own come last in "Too far, or hidden". Sorting loses and repeats no thread. The rest of the order is only tested.
- A thread or the cloud is said to be out of reach just when it is, and by the right number of lengths.
- "Stolen so far" has every theft in order, each with its own stripe's name and color, and the lengths that it gained.
- Each stolen piece of the string has its stripe's color, and runs from the reach before that theft to the reach after it, or as far as has run out.
- The stitches that are chosen to run out on screen are just those that the theft unravels, one for each length gained.
- The kite is never farther away than the string that's shown, even in mid-flight, since it's reeled in until that's so. How long that string is at each moment is only tested.
- A waiting kite's string touches no hanging stitch, unless the kite is in the child's hand.

## What's checked as it runs

Each time that a yard is hung out, the game checks that every stripe is in one piece, and that nothing starts in mid-air. It panics if not, so "any yard" above means any that passes. The check is proved to accept just those, and the tests hang out all nine.

Each time that a fresh yard is made, the game checks its drafts, and throws away those that fail. It's proved that any yard which comes out:

- has the id and the par of the load and number that were asked for;
- can be won in that many thefts with the cardigan whole, and not in fewer;
- has two different first thefts that spare the cardigan;
- isn't won at par by any run of thefts that each take a biggest safe gain;
- keeps every stitch, whichever others have gone, between the walls, above the lawn, off the other stitches, and out of a box around each person and the cloud. A test sees that those boxes hold the drawings.

It also checks that no two garments share a name, and that no two stripes which touch share a color. Those two checks are only tested.

In each frame of a flight, the game checks the string against the washing. If it touches, the kite moves a unit aside or back along its course, and the game panics if none of those places is clear. At any place that passes, the string is proved to miss every stitch that's shown as hanging, or in a bounce, where that stitch comes to rest. A theft also panics if the kite has nowhere to wait, which takes a line that springs up over the child's hand. None of the nine yards has one, and a fresh yard keeps its washing off the child.

## What's only tested

- That each of the nine pars is the least possible, as in "It can’t be done in fewer". The function that checks a par is proved, but it's a test that runs it on the nine yards. A second, plain version of the game, in pars.tests, finds the same pars by its own search, and is compared with the real one's moves, hints and giving back.
- That every load and number gives a yard, and not a panic. The tests hang out every bundle of garments that a draft can have, and make the seven yards that can be borrowed, Nos. 1 to 30 of each load, and some at random. The plain version checks the pars, first thefts and greedy play of those 90.
- A fresh yard's number of lines, its one cardigan, the variety of Nos. 1 to 30, and that JavaScript makes the same yards as native code.
- Today's number, links and the address, the wait, and the stars and count of fresh yards.
- That a fresh yard needs no answer from the server. A script opens three yards on each of six kinds of connection, allows each 10 seconds, and compares their pictures.
- How a chart becomes stitches, pins, names and loose threads, and which stripes are the cardigan's.
- That the page hands the right game to the proved functions, drops a hint once the game has changed, scores every win, and keeps its saved games and offers in the browser, with several tabs open too.
- That a press gives back its own stripe, that none does while the kite is busy, and that the shorter attempt is saved and scored.
- A double click in the list of thefts, where the focus goes, and the room that the list leaves.
- Which stitches a forecast marks, which garment it says is in the way, and that the threads that can't be pulled are all listed.
- That the kite gets to a thread on the string that it had before, and is never shown more than it gains.
- That the kite flies smoothly, flies straight where the way is clear, gets to its perch, and goes on from where it is when thefts overlap.
- The timing of a theft, and the drawing of what falls and springs. The drawn shadows are compared with the rules.
- That each ending card and the picture are in sight, at 1366 by 640, 844 by 390, 390 by 800 and 1280 by 800.
- The stars' shapes, the wools and what's highlighted. A script reads their pixels in light and dark, with and without Chromium's emulation of forced colors.
- The page's figures, lists and stars, the mouse, touch, keys and held keys, and interrupted moves. One test plays all nine yards through the page.
- Which notes are played, and that there are none while the sound is off. A script listens to Web Audio's output, and hears it stop when this tab or another turns the sound off.

Notes are checked at the `Speaker` port, so no test hears their pitch. A test sees that cream threads are marked for a dark halo, but none sees its color.

Other yards were timed only by hand. On the built site in Chromium, half of Heavy Nos. 1 to 30 were ready in 0.4 seconds, and all in 2. The slowest of the 59,000 that were tried took 4.2. A yard is made in a worker, whose script comes from the server. If no worker has answered in half a second, the page makes the yard between frames, a little more slowly and with pauses of up to a second. With requests hanging, half of those 30 were ready in 0.8 seconds, and the slowest that were tried of Heavy's first 6,500 took 5.

## The code

It's all in site/src, with each file's tests and styles beside it. The scripts in test/ play the built site in Chromium, for what a page test can't set up or observe.

| For | Files |
|-|-|
| The rules | knitting, geometry, yard, game |
| The rules as the claims state them, and the longer proofs | rules, knitting_proofs, geometry_proofs, search_proofs |
| The yards | wool, patterns, washing, levels |
| Fresh yards, and their checks | fresh, basket, drafts, scout, maker, spacing, fairness |
| What follows from the rules | search, counsel, pars, giving_back, threads, motion, flight, theft, progress |
| The page's state | place, play, links, stage, aim, hint, sound |
| The picture | scene, scenery, laundry, loose_ends, kite, people, forecast |
| Everything around it | app, panel, load_picker, endings, help |

The page uses Stet's look, icons, tabs, dialog, tooltips, shortcuts and toasts. It leaves these where they might have fitted:

- **extra/undo,** because Undo replays the list of thefts, which also works after a reload.
- **extra/zoomable,** because it zooms on a double click, and here a second tap pulls a thread.
- **widgets/toasts, for a hint or an ending,** because that has to stay for as long as it's true.
