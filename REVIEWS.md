# Reviews

## 2027-01-08, at 593a89d

**No bug found.** Nobody listened, and only Chromium was used.

Tried in the built page:

- Concert 16 and practice with "Hold the last chord", by mouse, keys and touch, on a desktop and at 390 by 800. That took in a try, a reload, double clicks, a drag let go outside the slider, Enter during a drag, and a second finger.
- Back while the voice sang, Back to a song that had since been answered, and sound that was suspended or closed at the question.
- About 3,300 random steps, with two tabs open at a time, against a separate model. They included 359 answers, some at 40 and 50 cents from home. The ranges, the amen, the held chord, the verdicts, the level and the history's count all matched.
- Recordings of six questions at 16, 44.1 or 48 kHz, on every semitone of the slider. The chord had 16% to 34% of the voice's power. With two-octave jumps and rapid switching, the highest peak was 0.60. The audio load didn't grow over 240 switches.
- Bad concert numbers, and storage that was damaged, full or blocked.

The proved rules for the final key, finding home, octaves and the held chord also held in a throwaway test run as JavaScript, for every key and climb.

### For the owner to decide

README.md allows each of these, so none is counted as a bug.

1. **After a climb of five, the voice's own overtone can sound home.** In concert 93, song 3 (A♭ + 5), switch the chord on and hear the voice without sliding. A♭ has 6.7% of the power, and in concert 34, song 3, F has 6.1%. The amen and the held chord are kept under 2%, but the voice isn't filtered, so a keen ear may get a hint.
2. **"New concert" can strand an unfinished one.** Answer two songs at the plain address, finish a friend's link in that tab, and press "New concert". The plain address now opens the new one. The old answers are still stored, but only their concert's number leads to them, and it's never shown before the finale.
3. **A second tab counts a revealed song again.** Miss song 1 of concert 16, and then find it in a new tab. The history says 1 of 2, and it decides practice's first level.
4. **Two tabs that answer in the same millisecond lose one from the history, with no warning.** Four scripted pairs of answers added four songs, and not eight. One person is unlikely to manage it. README.md gives this gap for the level, streak and best, but it applies to the history too.
5. **With full storage, a reload loses the answers.** The page does say "Your changes couldn't be saved on this device."
6. **The chord's echo outlasts the switch.** It's 17 dB down a tenth of a second after switching off, and 45 dB down after a second. The ticket says "at once".
