# Reviews

## 2027-01-08, at 593a89d

**No bug found.** Nobody listened, and only Chromium was used.

Tried in the built page:

- Concert 16 and practice with "Hold the last chord", by mouse, keys and touch, on a desktop and at 390 by 800. That took in a try, a reload, double clicks, a drag let go outside the slider, Enter during a drag, and a second finger.
- Back while the voice sang, Back to a song that had since been answered, and sound that was suspended or closed at the question.
- About 3,300 random steps, with two tabs open at a time, against a separate model. They included 359 answers, some at 40 and 50 cents from home. The ranges, the amen, the held chord, the verdicts, the level and the history's count all matched.
- Recordings of six questions at 16, 44.1 or 48 kHz, on every semitone of the slider. The chord had 16% to 34% of the voice's power. With two-octave jumps and rapid switching, the highest peak was 0.60. The audio load didn't grow over 240 switches.
- Bad concert numbers, and storage that was damaged, full or blocked.

The proved rules for the final key, finding home, octaves and the held chord also held in a throwaway test run as JavaScript, for every key and climb.

### For the owner to decide

README.md allows each of these, so none is counted as a bug.

1. **After a climb of five, the voice's own overtone can sound home.** In concert 93, song 3 (A♭ + 5), switch the chord on and hear the voice without sliding. A♭ has 6.7% of the power, and in concert 34, song 3, F has 6.1%. The amen and the held chord are kept under 2%, but the voice isn't filtered, so a keen ear may get a hint.
2. **"New concert" can strand an unfinished one.** Answer two songs at the plain address, finish a friend's link in that tab, and press "New concert". The plain address now opens the new one. The old answers are still stored, but only their concert's number leads to them, and it's never shown before the finale.
3. **A second tab counts a revealed song again.** Miss song 1 of concert 16, and then find it in a new tab. The history says 1 of 2, and it decides practice's first level.
4. **Two tabs that answer in the same millisecond lose one from the history, with no warning.** Four scripted pairs of answers added four songs, and not eight. One person is unlikely to manage it. README.md gives this gap for the level, streak and best, but it applies to the history too.
5. **With full storage, a reload loses the answers.** The page does say "Your changes couldn't be saved on this device."
6. **The chord's echo outlasts the switch.** It's 17 dB down a tenth of a second after switching off, and 45 dB down after a second. The ticket says "at once".

## 2027-01-08, a second review, at 43e2865

**Two bugs, both in the layout on small screens.** Neither loses data or misjudges an answer. Nobody listened, and the phones were Chromium's emulation.

### Bugs

1. **On a short screen, the sound's two messages appear out of sight.**
   - Input: at 640 by 360, which is a phone on its side or a 1280 by 720 window at 200%, open `?concert=16` with no Web Audio, and press "Hear the choir". Or, with Web Audio, press it and suspend the sound for four seconds.
   - Right: the listener sees "This browser can't play the choir's sound…", or "Waiting for sound…". README.md says that the page says so, and the ticket that added them was about a page that "just looks frozen".
   - Seen: the page has scrolled down 286 pixels to the button, and the message is wholly above the screen, by 98 pixels or more. So the button seems dead, or the song frozen. It's the same at 568 by 320 and 640 by 400. Upright at 320 by 568, only the last 16 of the first message's 93 pixels show. Both show at 390 by 664 and 390 by 800.
2. **On a small phone, the finale's rows are printed over each other and cut off.**
   - Input: at 667 by 375, finish concert 16, answering E♭, C, G♭, C and A. To go straight there, set `sessionStorage.bookmark` to `{"number":16,"answers":[6300,6000,6600,6000,6900]}` and reload.
   - Right: each song's headline and sum can be read, as they can at 390 by 800.
   - Seen: every row has 69 pixels of text in 58. The final keys of songs 1 to 4 are under the next song's headline, and the last line of song 5 is cut off, with no way to scroll to it. Song 5's final key is cut off at 320 by 568 and 740 by 360 too.

### Also tried, with no bug found

- 48 whole songs recorded, with every climb and every home, about half of them with the guide, and one more at six rates from 8 to 192 kHz. The highest peak was 0.95, and home had at most 0.6% of an amen's power. With the guide, it had at least 6.5% of each long chord before that.
- In real time: five lifts in a hidden tab, 13 practice songs, 100 starts and stops, and rapid presses on the result's steps and notes. The sound kept time, and its nodes didn't pile up. "Home", "Yours", "Last key" and the lead over a step were within two cents.
- The result's words and gauge for every slider position after every climb, 2,651 in all, against separate arithmetic.
- Practice's levels with full or blocked storage, the best after Back to an older page, keys alone through a try and practice, links with extra parts, and sharing with no clipboard.
- Double taps that would land on the next screen's button. The second tap is dropped.

### For the owner to decide

1. **A damaged link opens another concert, and doesn't say so.** In a new tab, `?concert=16.` and `?concert=16)` each opened a random one. Its number isn't shown until the finale, so friends could compare scores for different songs.
2. **On a phone, "Replay the journey" can play out of sight.** With that button scrolled into view, the whole stage is off the screen at 320 by 568, and over half of it at 390 by 664. "Try it with the guide" scrolls back up, but this doesn't.
3. **A headline can name the wrong direction.** In concert 16, song 1, slide only upward, by 700 cents: "You came down too far." Sliding down 1,000 gives "You kept on climbing." Both follow from reading the answer in the closest octave.
