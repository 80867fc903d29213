# Reviews

## 8 January 2027, at 85119f4

One small bug was found. Nothing went wrong with a rule of the puzzle, a score or a save.

### Bugs

**1. The winning tune plays on after the sound is turned off.**

- **Input:** In a fresh browser, in yard 1, pull the pullover's red yoke, the sweater's chest and the pullover's sleeve. About 0.3 seconds after "The kite has its cloud!" shows, press "Turn the sound off".
- **Right answer:** Silence from that press on. README rule 15 says "The page is silent while the sound is off."
- **What it did:** The button changed to "Turn the sound on", and then four more of the tune's seven notes began. An analyser on the page's audio output, in Chromium, read a peak of 0.097 at 0.4 seconds after the press, where a single note starts at 0.07. It was silent by 1.4 seconds.

### For the owner to decide

README.md allows or warns of each of these, so they aren't counted as bugs. All were seen.

- **An old tab can erase a longer attempt** (rule 9). Pull the red hem in one tab. In a second, go on to three thefts, and close it. Press U in the first. A new tab then has no thefts, and nothing brings the three back.
- **Restart can't be taken back from another tab** (rule 12). Make two thefts, press R and close the tab. In another tab the attempt is gone, and Undo does nothing.
- **Holding U takes back theft after theft,** and there's no redo. Two taps in "Stolen so far", 0.6 seconds apart, give back two stripes, and Undo brings back neither (rule 32).
- **Not every theft can be given back** (rule 33), though the ticket says "Any of them". Pull the pullover's red hem and then its waist, and press the hem. It's refused, with a true reason, but its button gave no warning.
- **A slow device can miss rule 25's 10 seconds within the first month's numbers.** With the worker's script failing to load and the processor slowed four times, Heavy No. 24 took 11 seconds. The rest of Nos. 2 to 30 took 0.6 to 5.2.

### What was tried

On the built site in Chromium, by mouse, finger and keyboard:

- Giving back by double clicks and taps at gaps of 0.12 to 0.8 seconds, also where a card comes or goes under the pointer. Refusals and how long they stay, the focus, and the layout on a desktop and a phone.
- Two tabs, Back to a cached page, damaged saves, and storage that's full or blocked.
- Odd links and typed numbers, a typed number followed by a click elsewhere, far and unknown time zones, and changing yards, reloading or going offline during a wait.

With the game's own rules, built as a native program:

- About 13,000 fresh yards, each played three times at random, with overlapping flights followed at 60 frames a second, and every theft tried for giving back after each move. None panicked, and the kite never moved more than 51 of the picture's units in a frame.
- Hints throughout random games in the nine yards and over 300 fresh ones, most of them chosen because the cardigan can spring up in front of the cloud. Every search ended. The longest, a dead end in Heavy No. 1623, took 3.2 seconds on the page.

No other browser was tried.

## 8 January 2027, second review, at 2632681

This one looked where the first didn't. It found two bugs, and neither loses a save or breaks a rule of the puzzle. The code hasn't changed, so the first review's bug is still open.

### Bugs

**1. If the connection stalls, no fresh yard opens until it comes back.**

- **Input:** Load the page in a fresh browser. Then have the server leave the request for `assets/worker-jobs-….js` unanswered, as on a phone with a signal but no data. Press "Fresh washing".
- **Right answer:** Light load No. 8 within 10 seconds. Rule 25 says "A yard is ready within 10 seconds, and most within 2, with no server." When the same request gets a 404, the page makes that yard in 0.1 seconds.
- **What it did:** After 2 minutes it still said "Hanging out the washing…", and nothing else. Choosing Full didn't help, nor did going to yard 1 and back. The yard came only when the server answered.

**2. In a high-contrast theme, the page shows stars that weren't earned.**

- **Input:** Turn on forced colors, as Windows' contrast themes do. This used Chromium's emulation of `forced-colors: active`. In a fresh browser, in yard 1, pull the pullover's red hem, its red ribs, the sweater's chest and the pullover's red yoke.
- **Right answer:** Two stars on the card, for 4 thefts at a par of 3 (rule 8), and none under yards 2 to 9.
- **What it did:** The card showed three solid stars, all alike, and so did each of the eight unplayed yards. Only the chosen yard's tab was right. In Light load No. 8, the unplayed Full and Heavy show three too, beside "0 fresh yards won". The string's bar and the lists' color swatches (rule 30) vanish as well.

### For the owner to decide

No rule covers these, so they aren't counted as bugs. Both were seen.

- **In a low window, the winning card can open with its stars and title scrolled out of sight.** At 1366 by 640, win Heavy No. 8 by pressing each hinted thread in the list. Only "Next yard" and half a line of text show, until the panel is scrolled up. A phone on its side, at 844 by 390, hides them too. At 1280 by 720 they show.
- **U does nothing on a Russian keyboard layout,** where that key types "г". The Undo button is still there.

### What was tried

All on the built site, in Chromium alone. Nothing else turned up.

- 100 random thefts by mouse in the picture, in the nine yards and six fresh ones, checked against the drawn stitches. Each gain and fall matched its forecast, and all that stayed up was joined to a pin. In no frame was the kite beyond its string, or the string through knitting while the kite was busy. It was always free within 1.8 seconds.
- The room between threads, and between the child and the washing, in 450 fresh yards. Then the shadows and the pointer's aim in the tightest of them.
- A whole game at each of 11 window sizes from 320 by 568 up, the tags at the picture's edges, and dark mode.
- A win by keyboard with Enter held down, shortcuts with Ctrl, Alt and capitals, and double clicks and taps on threads, cards and the help.
- Saves made by real builds of 60cc56a, 3e39981 and 2b1d9e7, and then opened in this one.
- 30 quick changes of load, typing during a wait, six locales, links with extra parts, and Copy link over plain HTTP.
- A hint before every move of 24 games that were played to waste wool, in yards 6 to 9 and eight Heavy ones. The longest took 2.2 seconds.
