# The Kite That Unravels

This is a puzzle for the browser. A kite wants to reach a cloud, and steals the string that it lacks from the washing, one stripe at a time. You try to get it there in as few thefts as you can, and to spare Grandmother's pink cardigan. There are nine yards, and **Fresh washing** makes more, each with a *load* (Light, Full or Heavy), a number and a link to send to a friend.

## Start it, and win the first yard

You need Stet, and Node 22.15 or later. Run this in the project's folder:

    stet run

It prints `Open http://127.0.0.1:8080`. That page opens on yard 1, where the string has 40 lengths and the cloud is 69 away. Press these under **Threads in reach**, and let the kite finish each one:

1. "Navy pullover, red yoke" makes the string 53 lengths.
2. "Teal sweater, chest" makes it 64.
3. "Navy pullover, sleeve" makes it 70.

A card says "The kite has its cloud!" and shows three stars, since three thefts is this yard's *par*, the fewest that can win.

You can also play in the picture. Point at a loose thread to see what it would gain and what would fall, and click to pull it. With a finger, tap once to look and again to pull. **U** undoes a theft or a restart, **R** restarts, **H** asks Grandmother for a hint, and **?** shows the help. To be rid of one wasted theft and keep the rest, press it under **Stolen so far**.

## Limits that you could meet

- Stet's pages are experimental, and this one has been tried only in Chromium.
- The letter shortcuts need a Latin keyboard layout.
- A very slow device can take more than 10 seconds to make a fresh yard. If the connection fails or hangs, the page makes the yard without a worker, and may pause for up to a second at a time.
- A move in an old tab replaces the attempt that a new tab takes up, even if that was a longer one.

## The rules

### What must always hold

The first three are from [SPEC.md](SPEC.md).

1. The string gains exactly as many lengths as the stitches removed.
2. Knitting falls only when no chain of stitches joins it to a clothespin.
3. The kite never visits a thread beyond its present reach.
4. The string is never drawn through hanging knitting, and the kite is never farther away than the string that it has so far. Knitting on a bouncing line counts as being where it will come to rest.
5. Restart and then Undo gives back the very position that there was, with the same thefts in the same order.
6. Giving a stripe back leaves the game just as if that theft had never been made. It never costs another theft or a best score.
7. One press of any key takes back one thing at most, and a double click gives back one stripe at most. A shortcut acts once for each press, however long it's held and however quickly the presses come.
8. Nothing done in one yard changes another's attempt, offer or score, which rule 20 describes.
9. Every fresh yard can be won with the cardigan whole, and its par is the fewest thefts that do it.
10. Every load and number gives a fresh yard, and always the same one: on any device, on any day, whatever was played before, and whether the page's requests are answered, fail or hang.
11. The page is silent while the sound is off. A tune or a ringing note stops within a tenth of a second, even if another tab turns the sound off, and doesn't come back when it's turned on.

**Fresh yards must never change.** Links and saves name one only by its load and number. So any change to how yards are made or judged, down to the order of the search, would change what they lead to. A test in maker.tests holds 93 of them fixed.

### The puzzle

12. Stitches are joined if they share a side, even across garments. Wool that falls is lost, and not every stripe has a loose thread.
13. Reach is a straight line from the child's hand, with no width, and hanging knitting blocks it. That's judged before each move.
14. A line sags in proportion to the stitches that hang from it.
15. You win as soon as the middle of the cloud is in reach. Unraveling or dropping any of the cardigan stops the game until you undo it, or give that stripe back.
16. Par earns three stars, up to two more thefts earn two, and any other win earns one. Hints, Undo and giving a stripe back are free. Fresh yards don't count toward the 27 stars of washday, which is the nine yards.

### Giving a stripe back

17. Pressing a theft under "Stolen so far" gives its stripe back, in any yard, even if the game is won or the cardigan is ruined. The other thefts stay in their order, any hint is dropped, and a win earns the stars of the fewer thefts. Undo then takes back the last theft that stayed, and doesn't steal the stripe again. The focus goes to the next theft in the list, or else to the one before, or else to the panel.
18. Rules 3, 13 and 15 hold for the thefts that stay. So a stripe can't be given back if, without it, a later theft would have been too far, or hidden, or would have come after the win. The page names the first such theft, and says what would have stopped it.
19. A refusal to give a stripe back changes nothing, and a toast says why. The toast goes after 10 seconds, or as soon as the game changes.

### What's remembered

20. The browser remembers a best score and an attempt for each yard, fresh or one of the nine. The attempt is the game as it stands, finished or not, without any stripe that was given back. Each tab reloads to its own game. A new tab, or one that goes to a yard where it has no thefts, takes up the attempt that was played last. Each tab also has its own *offer* to take back a Restart in each yard, which outlasts a reload, and ends for good once that tab shows a theft there.

### Time and motion

21. Undo, Restart, giving back, a change of yard and a theft with reduced motion are instant. Any other theft keeps the kite busy for up to 2 seconds, and all is at rest within 3. While it's busy, no thread can be pulled and no stripe can be given back. The next theft then goes on from where the kite is.
22. The kite flies straight where the way is clear, and otherwise reels in, swings past and pays out again. The stolen stripe, and knitting that's about to fall, are in the way until the last stitch has run out, so the kite may wait for that.

### Fresh washing

23. A fresh yard has a load and a number from 1 to 999999, and plays by the same rules as the nine. A Light load has one line and a par of 3 or 4, a Full one has two and a par of 5 or 6, and a Heavy one has two or three and a par of 7 to 9. The pars take turns from No. 1, so Heavy's go 7, 8, 9, 7 and so on.
24. It has one cardigan, and no two garments of the same name. At least two first thefts spare the cardigan. Always taking the biggest gain that spares it never wins at par, however ties are broken.
25. Wherever its lines come to rest, its hanging stitches are between the walls, above the lawn, and off each other, the people and the cloud.
26. It's the first of up to 1,920 seeded drafts that passes every check. If none did, it would borrow the washing of its load's first number with the same par.
27. In each load, Nos. 1 to 30 all differ in more than color. Between them they show every kind of garment, every sky, each of the load's pars, the child on the lawn and on a balcony, and a cardigan with no pins of its own.

### Choosing a yard

28. "Fresh washing" opens the fresh yard that this tab showed last, or else today's Light load. "Next yard" opens the load's next number.
29. Today's number counts days by the device's own calendar. 1 January 2027 is No. 1, as is any earlier day, and midnight never changes the yard on show. For both the days and "Next yard", No. 1 follows No. 999999.
30. The address ends as in `?yard=heavy-8` just while a fresh yard is chosen. That link opens the yard, and carries no thefts or score. Choosing a yard adds nothing to the browser's history.
31. A link has to be spelled as the page spells it, so `light-08` is a bad one. A typed number may have spaces around it or zeros before it, and is taken at Enter or on leaving the field. A bad link or number says "There’s no such yard", and changes nothing.
32. A fresh yard is ready within 10 seconds, and most within 2. Its title and address show at once, but it counts as shown only when it's ready. Meanwhile the page still responds, the last choice of yard wins, and Undo, Restart and Hint do nothing. An answer that comes late changes nothing.

### What the page shows

33. A stripe's name gives its color if its garment's name doesn't, as in "cream upper band" or "other brown panel". The cardigan's stripes have no color in their names.
34. Once there's a theft, "Stolen so far" lists the thefts in order, each with its stripe's color, name and gain. It comes after any ending card, and before the threads.
35. Of the threads in reach, those that would unravel or drop any of the cardigan are listed last. Of the rest, the hidden ones come first, and then those that lack the fewest lengths. The cardigan's own follow all of those, in the same order among themselves. A thread that's both hidden and too far counts as too far, and ties keep the order in which the washing was hung out.
36. When a theft brings on an ending card, the page scrolls once, to show the whole card and the picture, or the card alone if the window can't hold both. A card that comes by a reload, an Undo, giving back or a change of yard scrolls nothing.
37. An earned star is solid and an unearned one is hollow, wherever they're shown, and in every theme.
38. With forced colors, the string's bar and the swatches keep their wools' colors. The chosen yard, the chosen load and the hinted thread are filled with the theme's highlight.

## What's proved

These hold for any yard, and not just the nine. The claims have their own definitions of "joined", "in the way" and "allowed", mostly in rules.stet, which call none of the game's code. They cover what the game works out, and not what the page then does with it. They don't rule out a panic, or work that never ends. A theft, the list of threads, each step of a hint's search and the making of a fresh yard are proved to end, but a hint's whole search isn't.

**Thefts.** A thread can be pulled just when the game isn't over, its stripe is still up, it's within the reach that the kite has before the move, and no point of the string would touch a hanging stitch. The string gains one length for each stitch of the stripe. Any other hanging stitch falls just when no chain of stitches joins it to a pin, no stripe goes in part, and nothing that has gone comes back. The same thefts leave the same washing and string in any order. Each line sags in proportion to what hangs from it, rounded down. A theft lowers no part of any line, and leaves the other lines and their washing alone.

**Wins and hints.** A game is won just when the whole cardigan is up, and the cloud is in reach and in the clear. A hint names the next theft of a shortest win from your position, and how many thefts that takes. Grandmother finds a game hopeless only when no further thefts win.

**Going back.** Undo gives back the very position that there was before the last theft, or before a Restart while its offer stands. Once the kite is free, a stripe can be given back just when the other thefts could all have been made without it, in their order. The game is then the very one that those thefts lead to, and nothing that was hanging has come down. A refusal names the first theft that couldn't have been made, and is right about whether you'd have won before it.

**Saves.** Recording a win never makes a best score worse, and changes no other yard's. Leaving a yard keeps its attempt and its offer, and saving a move or a Restart changes only that yard's. Saving a game ends its yard's offer just when it has a theft. A saved game loads as the same yard, in the very position that was saved. One that's been edited is followed up to the first theft that the rules refuse.

**Fresh yards.** Each has just one name for links and saves, which leads back to it and to no other yard. Its par is in its load's range, and its load's next number is as rule 29 says. Making it uses nothing but its load and number.

**The lists and figures.** "Threads in reach" has just the threads that can be pulled, each with its true gain and fall, and a warning just if it would harm the cardigan. Those with a warning come last, as do the cardigan's own in "Too far, or hidden", and sorting loses and repeats none. Each thread has its own stripe's name, color and place. A thread or the cloud is said to be out of reach just when it is, and by the right number of lengths. "Stolen so far" has every theft in order, with its stripe's name, color and gain.

**The picture.** Each stolen piece of the string has its stripe's color, and runs from the reach before that theft to the reach after it, or as far as has run out. The stitches that are chosen to run out are just those that the theft unravels. The kite is never farther away than the string that's shown, even in mid-flight. A waiting kite's string touches no hanging stitch, unless the kite is in the child's hand.

## What's checked as it runs

Each time that a yard is hung out, the game checks that every stripe is in one piece and that nothing starts in mid-air, and panics if not. The check is proved to accept just those yards, and "any yard" above means one of them.

Each time that a fresh yard is made, the game throws away the drafts that fail its checks. It's proved that a yard which comes out has the name and par that were asked for, keeps rules 9 and 25, has two first thefts that spare the cardigan, and isn't won at par by always taking a biggest safe gain. The proof of rule 25 takes a box for each person and the cloud, and only a test sees that those hold the drawings. The checks that no two garments share a name, and that no touching stripes share a color, are only tested.

In each frame of a flight, the game checks the string against the washing, and moves the kite aside or back if it touches. At a place that passes, the string is proved to keep clear as rule 4 says. The game panics if there's no such place, or if the kite has nowhere to wait, which would take a line that springs up over the child's hand. None of the nine has such a line, and a fresh yard keeps its washing off the child.

## What's only tested

- **The nine pars** are the least possible. The function that checks a par is proved, but it's a test that runs it on the nine. A second, plain version of the game finds the same pars by its own search, and is compared with the real one's moves, hints and giving back.
- **Every load and number gives a yard,** and not a panic. The tests hang out every bundle of garments that a draft can have, and make Nos. 1 to 30 of each load and some at random. They also check a yard's lines and its one cardigan, the variety of rule 27, and that JavaScript makes the same yards as native code.
- **The washing** is only tested where a chart becomes stitches, pins, names, loose threads and the cardigan's stripes.
- **The page** asks for the right thing at each press, shows the answer, drops a stale hint, scores every win, and loads the right tab's save. Its tests use the mouse, touch, held keys, double clicks and several tabs, and one plays all nine yards. They also cover today's number, links, the wait, the focus, the layout and the cards' coming into sight.
- **The rest of the lists and forecasts** is only tested. That's the remaining order of the threads, that those out of reach are all listed, which stitches are marked, which garment is in the way, and why a later theft would have been too far or hidden.
- **The kite** gets to a thread on the string that it had before, and flies smoothly and on time. How much string is shown at each moment is only tested too, as is the drawing of falls, springs and shadows.
- **Stalled connections, themes and silence** (rules 10, 11, 32, 37 and 38) are tried by scripts that play the built site in Chromium. Forced colors are emulated there.

The tests see which notes are asked for, but none hears their pitch. None sees the color of a cream thread's dark halo.

## The code

These two commands prove the claims and run the tests. The tests need Chromium and Python 3.

    stet prove --thorough
    stet test --thorough --scripts

The page is HTML and SVG, written in Stet. Its code is in site/src, with each file's tests and styles beside it, and the scripts are in test/.

| For | Files |
|-|-|
| The rules | knitting, geometry, yard, game |
| The rules as the claims state them, and the longer proofs | rules, knitting_proofs, geometry_proofs, search_proofs |
| The yards | wool, patterns, washing, yard_plan, washday, yard_choice |
| Fresh yards, and their checks | fresh, basket, drafts, scout, maker, spacing, fairness |
| What follows from the rules | search, counsel, pars, giving_back, obstacles, threads, loot, motion, flight, theft, progress |
| The page's state | navigation, play, stage, aim, hint, refusals |
| What it uses of the browser | saves, links, background, calendar, sound |
| The picture | scene, scenery, laundry, loose_ends, kite, people, forecast |
| Everything around it | app, panel, load_picker, endings, stars, help |
| Tests that span several files | plain_game, restart, stolen_list, presses, layout |
| What the tests share | steps, samples, first_yard |

The page uses Stet's look, icons, tabs, dialog, tooltips, shortcuts and toasts. It leaves extra/undo, because Undo replays the list of thefts, which also works after a reload. It leaves extra/zoomable, because that zooms on a double click, and here a second tap pulls a thread. A hint or an ending isn't a toast, because it has to stay for as long as it's true.
