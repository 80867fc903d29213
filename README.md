# The Kite That Unravels

A puzzle in nine back yards. A kite wants to reach a cloud, and steals the string that it lacks from the washing, one stripe at a time. Get there in as few thefts as you can, and spare Grandmother's pink cardigan.

Point at a loose thread to see what it would gain and what would fall, and click to pull it. With a finger, tap once to look and again to pull. The threads in reach are also listed as buttons, for the keyboard. **U** undoes, **R** restarts, **H** asks Grandmother for a hint, and **?** shows the rules.

    stet run --watch               # serves the page, and prints its address
    stet prove --thorough          # proves the claims
    stet test --thorough --scripts # runs the tests, which need Node 22.15 and Chromium

It's HTML and SVG, written in Stet. Stet's pages are experimental, and this one has been tried only in Chromium.

## The rules

The first three are from [SPEC.md](SPEC.md), and the rest were chosen where it's silent.

1. The string gains exactly as many lengths as the stitches removed.
2. Knitting falls only when no chain of stitches joins it to a clothespin.
3. The kite never visits a thread beyond its present reach.
4. Stitches are joined if they share a side, even across garments. Wool that falls is lost, and not every stripe has a loose thread.
5. Reach is a straight line from the child's hand, and hanging knitting blocks it. That's judged before each move, so the string may be drawn across the washing in mid-flight.
6. A line sags in proportion to the stitches that hang from it.
7. You win as soon as the middle of the cloud is in reach. Unraveling or dropping any of the cardigan stops the game until you undo it.
8. Par earns three stars, up to two more thefts earn two, and any other win earns one. Hints and Undo are free.
9. The browser remembers your best scores and your current attempt. Going to another yard starts that one afresh.

## What's proved

These hold for any yard, and not just these nine. Like all of Stet's claims, they're about calls that return, so they don't rule out a panic.

- A theft adds one length for each hanging stitch of its stripe, and the string is always its first length plus the stitches unraveled so far.
- After a theft, each other stitch that was hanging falls if no chain joins it to a pin, and stays up if one does. Nothing that has gone comes back.
- A theft is refused unless its thread is within the reach that the kite had before it. The positions that are worked out for drawing the kite are within its string too, even in mid-flight.
- No game is won with too short a string, or with a stitch of the cardigan unraveled or fallen.
- A line with less on it never hangs lower.
- A win that the hint's search reports is a game that the rules call won.
- Recording a win never makes a best score worse.

## What's only tested

- What feeds those proofs: which stitches count as joined, how a chart becomes stitches and pins, how much hangs on each line, and where each thread is.
- That a thread in reach can be pulled, and whether knitting is in the way. The sight test is compared with a slow walk along the string, and the drawn shadows are compared with the rules.
- That hints give a shortest way, and that each par is the least possible. A test searches every yard, and another plays all nine through the page.
- The page's figures, lists and drawing, the mouse, touch and keys, interrupted moves, saving, and two tabs at once.

No test listens to the sound.

## The code

It's all in site/src, with each file's tests and styles beside it.

| For | Files |
|-|-|
| The rules | knitting, knitting_proofs, geometry, yard, game |
| The yards | wool, patterns, washing, levels |
| What follows from the rules | search, threads, motion, theft, progress |
| The page's state | play, stage, aim, hint, sound |
| The picture | scene, scenery, laundry, loose_ends, kite, people, forecast |
| Everything around it | app, panel, endings, help |

The page uses Stet's look, icons, tabs, dialog, tooltips and shortcuts. It leaves three parts that might have fitted:

- **extra/undo,** because Undo replays the list of thefts, which also works after a reload.
- **extra/zoomable,** because it zooms on a double click, and here a second tap pulls a thread.
- **widgets/toasts,** because a hint or an ending has to stay for as long as it's true.
