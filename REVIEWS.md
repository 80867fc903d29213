# Reviews

## 8 January 2027, at 85119f4

One small bug was found. Nothing went wrong with a rule of the puzzle, a score or a save.

### Bugs

**1. The winning tune plays on after the sound is turned off.**

- **Input:** In a fresh browser, in yard 1, pull the pullover's red yoke, the sweater's chest and the pullover's sleeve. About 0.3 seconds after "The kite has its cloud!" shows, press "Turn the sound off".
- **Right answer:** Silence from that press on. README rule 15 says "The page is silent while the sound is off."
- **What it did:** The button changed to "Turn the sound on", and then four more of the tune's seven notes began. An analyser on the page's audio output, in Chromium, read a peak of 0.097 at 0.4 seconds after the press, where a single note starts at 0.07. It was silent by 1.4 seconds.

### For the owner to decide

README.md allows or warns of each of these, so they aren't counted as bugs. All were seen.

- **An old tab can erase a longer attempt** (rule 9). Pull the red hem in one tab. In a second, go on to three thefts, and close it. Press U in the first. A new tab then has no thefts, and nothing brings the three back.
- **Restart can't be taken back from another tab** (rule 12). Make two thefts, press R and close the tab. In another tab the attempt is gone, and Undo does nothing.
- **Holding U takes back theft after theft,** and there's no redo. Two taps in "Stolen so far", 0.6 seconds apart, give back two stripes, and Undo brings back neither (rule 32).
- **Not every theft can be given back** (rule 33), though the ticket says "Any of them". Pull the pullover's red hem and then its waist, and press the hem. It's refused, with a true reason, but its button gave no warning.
- **A slow device can miss rule 25's 10 seconds within the first month's numbers.** With the worker's script failing to load and the processor slowed four times, Heavy No. 24 took 11 seconds. The rest of Nos. 2 to 30 took 0.6 to 5.2.

### What was tried

On the built site in Chromium, by mouse, finger and keyboard:

- Giving back by double clicks and taps at gaps of 0.12 to 0.8 seconds, also where a card comes or goes under the pointer. Refusals and how long they stay, the focus, and the layout on a desktop and a phone.
- Two tabs, Back to a cached page, damaged saves, and storage that's full or blocked.
- Odd links and typed numbers, a typed number followed by a click elsewhere, far and unknown time zones, and changing yards, reloading or going offline during a wait.

With the game's own rules, built as a native program:

- About 13,000 fresh yards, each played three times at random, with overlapping flights followed at 60 frames a second, and every theft tried for giving back after each move. None panicked, and the kite never moved more than 51 of the picture's units in a frame.
- Hints throughout random games in the nine yards and over 300 fresh ones, most of them chosen because the cardigan can spring up in front of the cloud. Every search ended. The longest, a dead end in Heavy No. 1623, took 3.2 seconds on the page.

No other browser was tried.
