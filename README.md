# Remember the First Key

A game for the ear. A synthesized gospel choir sings a home note, and then lifts its chorus through new keys. Hold that note in your head, and slide one voice back to it when the song ends.

Drag the light, or use the arrow keys, and press **This is home**. The choir then climbs the staircase again with its keys named, and a line shows how far the last chorus pulled your memory. Press a step to hear your note in that key.

A concert has five songs, with one to five lifts. At the end you can copy a link that gives a friend the same five. The link holds only the concert's number, so a number has to keep its songs. A tab keeps your answers to every concert that you play in it, and your history stays in your browser.

    stet run --watch      # serves the page
    stet prove            # proves the claims
    stet test --scripts   # runs the tests, which need Node 22.15 or later, and Chromium
    stet release          # writes the site to site/dist

It's written in Stet, whose pages are experimental. It has only been tried in Chromium, and its sound has been measured but not yet judged by ear.

## Practice, and another try

**Practice** is offered on each concert song's first screen and on the finale. Its songs have no end, and are sung, hidden, judged and replayed by the concert's rules. **Back to the concert** returns to where that was left.

- **The guide** is a soft voice that hums home, in the octave where the lead first sang it, and the stage says when it does. It begins with the first chorus. With Full it stops as the amen begins, with Part it stops as the last chorus begins, and with Off it never sings. A replay has no guide.
- **The level** is one to five lifts and a guide setting. Changing either, on a song's first screen, draws a new song and clears the streak.
- Two finds in a row take Full to Part, Part to Off, and Off to one more lift with Part. Five lifts with Off stays. The streak then starts again.
- A miss clears the streak, and takes Off to Part, Part to Full, and Full to one less lift with Full. One lift with Full stays.
- **The best** is the most lifts at which a streak of two was made with Off.
- The first visit starts with Full, at the fewest lifts where the concert history has no songs or under half found, or else at five. From then on the browser keeps the level, streak and best. Between tabs the latest change wins, but the best never falls. A reload stays in practice, with a new song.
- Every climb that the number of lifts allows is equally likely, and home is never that of the last practice song heard. Stopping a song and starting it again keeps that song.
- **Try it with the guide** is offered after any miss, in a concert too. It sings the same song with Full, and its result is marked "Not counted". Stopping it, or failed sound, goes back to the first answer's result.

These must always hold:

- Practice and further tries never change a concert's answers, candles, score or history.
- Of all answers, only a practice song's first moves the level, streak or best.
- The guide only ever sings home, and never in the amen or while home is asked for.

Where the ticket left a choice:

- The level and streak that are shown move as soon as a song is answered. A try is always sung with Full, whatever level is shown.
- "Lost it? Start this song again", in a try, starts that try again at once, since a try has no first screen.
- Practice is in the address, as `?practice`, so a reload stays there but a friend's link opens its concert. Going back to the concert and returning draws a new song.
- A first screen follows another tab's change of level, with a new song. A song that's under way keeps its own level, and its answer is then the latest change, which moves on from that level. A streak only carries over at the same level.
- A new song also avoids the home of the last one that was begun, even if that never sounded.
- The guide has no echo, and its overtones are all octaves. It isn't shown humming while the page is waiting for sound.

## Holding the last chord

**Hold the last chord** is a switch on the "Where was home?" screen, in concerts, practice and further tries. It starts off, and stays as it was set until the page is reloaded.

- With it on, the choir softly holds the song's closing chord under the sliding voice. The chord begins and stops with her, and doesn't move or start over as she slides.
- Switching while she sings brings the chord in or takes it out at once, and she carries on. Switching while she's silent makes no sound, and doesn't count as hearing her.
- Answering, or starting the song again, ends the chord. The result's "Home", "Yours" and "Last key" are sung alone.
- After a click on the switch, the arrow keys, Space and Enter work the slider.

These must always hold:

- The switch never changes the voice's pitch, or how an answer is judged or counted.
- The held chord only sounds with the sliding voice, while the switch is on and home is being asked for.
- The held chord leaves out the answer, as the closing chord does.

Where the ticket left a choice:

- After a climb of five or eight, the last key's plain chord has the home note in it. So the choir holds the chord that the song really ended on, where a sixth or a second stands in for home. Home is filtered out of the chord's overtones too, but never out of the voice, who would otherwise dip as she passed it.
- The four parts keep the notes and the vowel that they ended on, without the organ. They're in the same room as the voice, so their echo dies away as hers does.
- Switching doesn't give the voice a new breath, so she stops when she would have.
- Reached by Tab, the switch keeps the focus, so Space turns it on and off.
- On a phone the slider is shorter by the switch's row, which keeps "This is home" where it was.

## On every screen

"Every screen" is 320 by 568 pixels or larger, upright or on its side. These must always hold:

- A message is wholly in view when it appears. The page scrolls to it if it has to.
- No words overlap or are cut off. The finale's list grows to fit its rows, and the page scrolls down to them.
- Whenever a song or a replay begins, the whole stage and the heading are in view. If they already are, nothing moves, and afterward the page can be scrolled freely.

Where the ticket left a choice:

- A phone on its side has the words beside the stage, since it's too low for both one above the other.
- "Waiting for sound…" brings the page back to the stage, even if it was scrolled away during the song.
- Pressing a step, or "Home", "Yours" or "Last key", isn't a replay, and doesn't scroll. Nor does the guide's sign.
- A toast, and the notice that storage is full, float over the foot of the page until they go or are dismissed.

## Damaged links

If the address has a `concert` that isn't a number from 1 to 99999, the page doesn't guess. It opens what would open without one, and says "This link is damaged, so these may not be your friend's songs. Ask for it again." That stays until a song or a new concert is started, or practice is entered or left.

**A link that's cut short to another concert's number can't be noticed.** `?concert=1234` for `?concert=12345` opens other songs, and says nothing.

This must always hold:

- A link with an unreadable number never passes for a friend's concert.

Where the ticket left a choice:

- The warning stays at the top of the screen while the page scrolls.
- Pressing "Hear the choir" ends it, even if the sound then fails.
- The damaged number stays in the address until practice or a new concert replaces it, so a reload before then warns again.

## Choices that the brief left open

- An answer is home if it's less than 50 cents, or half a semitone, from the home note in any octave.
- The pull is how far the answer lies along the way from the first key to the last, from 0% to 100%. It's read in the octave that's closest to the staircase. If two are as close, it's the lower, unless the answer is named as the last key's note. An answer that's over two semitones beyond either end has no pull, and is left out of the average.
- A lift is one, two or three semitones. A song climbs eleven at most, since twelve would end on the answer.
- Both chords of the amen leave out the home note. Choruses and turns may pass through it. The amen goes from IV to I, or from ♭VI after a climb of three or seven, when IV would have the home note. In the closing chord, a second or a sixth stands in for it. Other notes' overtones would bring it back, so the synthesizer also filters it out of the whole amen.
- The chart shows every amen as ? and I, since its chords' true names would give the climb away.
- A song can be started again before it's answered, but not paused or skipped. If the browser holds up the sound, as when you leave the page and come back, the page waits for it. After three seconds it says "Waiting for sound…". A replay waits too, but says nothing.
- If the browser has no Web Audio, or refuses to open or start it, the page says so on the song's first screen, or on the result that a try began from, and asks for no answer. Each press tries again.
- Answers belong to the tab, so that two people who share a browser can take the same challenge. Closing a tab loses its unfinished concert, and a second tab can answer the same songs again, which the history counts twice.
- The plain address opens the tab's own concert, which is the first that it played, or left for practice at that address. Playing a friend's link doesn't change that, but **New concert** does.

## What's proved

**The song**

- The final key is the opening key plus the listed steps, and is never the opening key again. The closing chord has that final key in its bass.
- A song opens with every voice on the note that its answer is judged against.
- Each chorus is in the key that its step is labeled with. It starts, arrives and ends on that key's chord, each voice has a note of the chord that's named, and the lead sings only that key's note. Each turn is in the coming key. The rest of the opening is in the first key, and the amen begins in the last. The replay, and a step that's pressed, come to rest in the same keys.
- In every chord, the basses stay within E2 to C4, the tenors C3 to G4, the altos G3 to D5 and the sopranos C4 to A5, and no part crosses another. Each key's note, which the lead sings, is within F3 to E♭5. The sliding voice can go an octave beyond that.
- Neither the choir nor the lead has the home note in either chord of the amen, in any octave. The amen's words, vowels, lengths and chord names are the same after every climb.
- Given a song's keys, the arranger always finishes.

**What the speakers are given**

- Every score that the page plays has exactly the notes that were written, for the same voices and in the same order. So the ranges, the opening note and the amen's notes hold for the score too.
- A song only ends in "Where was home?" if the speakers last reported that they were playing it. That their report is true, and that nothing else brings up the question, are only tested.
- In a song's score, the guide changes nobody else's notes, has no note but home, and has none in the amen. The speakers are told to hush before home is asked for.
- The guide is written into just the phrases that its setting calls for. That the page picks the right setting, and that a replay has no guide, are only tested.
- The speakers are only given a chord to hold while the voice is singing, the switch is on and home is being asked for. That it begins and ends with the voice is only tested.
- The held chord has the song's final key in its bass, has no home note, and asks for home's overtones to be muted. That the rest of it is the song's closing chord is only tested.
- The switch only starts or ends that chord, and gives the speakers nothing while the voice is silent. That it doesn't move the slider, count as hearing her, or change how an answer is judged or counted is only tested.
- The sliding voice passes its pitch to the speakers unchanged. That this pitch follows the slider is only tested.

These rules are about the notes that the page hands to its synthesizer. They don't cover when each note sounds, or how it sounds.

**The answer**

- Answers that are whole octaves apart get the same verdict. One counts as home just when it's less than 50 cents away, and its miss is the distance to the closest home note.
- Every answer is read in the octave that's closest to the staircase. Its pull is its share of the climb to the nearest percent, stays at 0% or 100% for two semitones past either end, and isn't given beyond that. The last key's note has a pull of 100%, and never counts as home.
- The headline and the pull's sentence agree with that figure. For instance, "You found home." comes with under 50%, and "The last chorus got you." with 50% or more.
- "Just below the staircase." and "Just above the staircase." are said just when the note is within two semitones beyond that end, in any octave, unless it's within a semitone of home or is named as a step's note. That no headline says which way the voice slid is only tested.
- The middle of the slider is the last key's note, and home can be reached exactly from there, going either down or up. That each question starts in the middle is only tested.
- A result names the opening key as home, and its sum has the opening key, each lift and the final key.
- The finale's counts and totals are those of its answers.

**Answering once**

- A concert has five songs, with one to five lifts. No song is skipped, and a second answer can't replace the first.
- Adding to a tab's record of answers never loses or replaces one, in any concert. A concert that's opened with those answers has them all, and is at its first unanswered song.

These rules only hold within one tab. In another tab or browser the same songs can be answered again, and the history counts each try that's made in its browser. They can be answered again after a reload too, if the tab's storage was full, cleared or damaged.

**Practice and further tries**

- A concert and its history only take a new answer when practice is off and the song has no answer yet.
- The only answer that's counted toward the level, streak and best is the first to a practice song.
- Counting a find or a miss moves those three exactly as listed above, and choosing another level clears the streak. After a miss, the next level has a guide, and no more lifts than the song that was missed. Neither counting nor choosing ever lowers the best.
- The first level is the one that the history calls for.
- A practice song has its level's number of lifts, and never repeats the home that the page remembers as last heard. That it remembers the right one is only tested.

## What's only tested

- That each practice answer is counted, as the find or miss that it was, and that the browser keeps the level, streak and best across reloads and tabs. A browser has no lock on its storage, so if two tabs save within a few milliseconds, one change can be lost, here or in the history.
- That practice's climbs are equally likely, over 10,000 songs for each number of lifts.
- That a try is the same song, that "Back to the concert" returns to where it was left, and that the guide is shown for just the time that it hums.
- That the held chord is whole, begins and ends with the voice, and is never under the result's notes. That the switch keeps its setting until a reload, works by keyboard, hands the keys back after a click, and fits a phone.
- That the page plays the song that it then judges, and judges the note that the slider sang.
- That a concert's number keeps its songs. site/src/concert.tests pins the keys and lifts of all 99,999 concerts, and every note of all five songs in a thousand of them.
- That the page saves its record of answers and reads it back, and adds each new answer to the history. If Back brings up a page from before its song was answered, it catches up with that record.
- That drawing a song's keys finishes, that chords are whole, that the amen's two differ, that chords and notes have their right names, that the tune rises with each lift, and that the notes are in time with the page.
- The synthesizer, in the built page:
  - test/voices.mjs checks the notes that each singer and organ pipe is given in one song.
  - test/sound.mjs records that song. It checks the opening note, the home chord and the closing chord, that nothing clips, and that the sliding voice is within five cents of where it's put.
  - test/guide.mjs records one try, whole and with the guide and the choir apart. The guide has to hold middle C from the first chorus to the amen, leave no echo, and end at Stop. In each chord of the last chorus it has under half the choir's power, and C has at least 5% of the whole. In the amen C has under 2%, and nothing clips.
  - test/held_chord.mjs records the sliding voice and the held chord, together and apart. Through a drag of 20 seconds the chord has to keep its notes, and between a tenth and a half of her power in each second. Sliding mustn't change the chord's samples, nor switching the voice's, and nothing clips. After climbs of five and eight, home has to have under 2% of the chord's power. slow/every_held_chord.mjs checks that share, the notes and the loudness after every climb from every key, and is run by hand. The most that it has found is 1.1%.
  - test/silent.mjs checks that the page says when Web Audio is missing, refused or closed, and that the next press plays the song.
  - test/stalled.mjs checks that the page waits while the sound is held up, and says so.
  - test/closing.mjs records an amen after each of the eleven climbs, with the organ and the last chorus's echo. In each chord, the home note has to have under 2% of the power from E2 to C7. The first chord's notes all have to be heard, and the closing chord's have to be the three loudest. slow/every_closing.mjs does that from all twelve keys, and is run by hand. The most that it has found is 0.7%.
- That a damaged link says so, on every screen that it can open on, and that a whole link plays its own songs and says nothing.
- The layout, in Chromium:
  - That messages, the stage and the heading are in view, on the smallest screens and on others that are drawn at random, from different scrolls. A browser without CSS's `scroll-state` queries may jump back by up to the header's height as a song begins.
  - test/words.mjs measures the words of each scene in the built page, on 39 screens, for overlaps and cuts. A device's own fonts may be wider.
- What the page shows and does: the staircase's shape, the other words, that the amen's screen reads the same after every climb, when the sound's two messages come and go, the averages, the history, the slider and interrupted gestures. Both messages are in a status region for screen readers, and the damaged link's is an alert, but none has been tried with one.

Saved answers, the saved level, and the number in a link, are checked for range each time that they're read.

## The code

It's all in site/src.

| Files | Job |
|-|-|
| pitch, journey, slide, verdict, concert, bookmark, tally, level, exercise | The rules of the game |
| chord, chart, voicing, song, guide, replay | The arranger |
| staircase, wording | What to draw and say |
| game, practice, performance, soloist, saved | The page's state |
| sound/ | The synthesizer, which uses Web Audio and no samples |
| views/ | The markup, with each file's styles beside it |

To drive the page with `stet eval`, give it site/src/app.tests, whose speakers are fakes. The real ones keep their own time, which a simulated `wait` doesn't move.

The page uses Stet's look, with its switch, and its icons and toasts. The sound's two messages and the damaged link's aren't toasts, since the page has to take them down itself, as soon as the sound works or the listener moves on. It leaves widgets/range_slider, which is for two thumbs, and widgets/shortcuts, since the only keys are the slider's own. It leaves extra/data_table too, because the finale is a list of five pictures in the order that they were sung, with nothing to sort or filter.
