# Remember the First Key

This web page is a game for the ear. A synthesized gospel choir sings a home note, and then lifts its chorus through new keys. You hold that note in your head, and slide one voice back to it when the song ends. A staircase of the keys then shows how far the last chorus pulled your memory.

It's written in Stet, whose pages are experimental. It has only been tried in Chromium, with emulated phones and no screen reader, and its sound has been measured but not yet judged by ear.

## Run it, and play a song

    stet run --watch      # serves the page at http://127.0.0.1:8080
    stet prove            # proves the claims
    stet test --scripts   # runs the tests, which need Node 22.15 or later, and Chromium
    stet release          # writes the site to site/dist

1. Turn your sound on, and open http://127.0.0.1:8080/?concert=16.
2. Press Enter for **Hear the choir**, and remember the first note. The song takes about 25 seconds.
3. When the page asks "Where was home?", press Space to hear the voice. She starts where the song ended.
4. Press ↓ 30 times. Each press lowers her by 10 cents, and a semitone has 100. You can also drag the light.
5. Press Enter for **This is home**.

The page says "Right on the note." and "C + 3 semitones = E♭", with a pull of 0%. The choir climbs the staircase again with its keys named, and you can press a step to hear your note in that key.

## What must always hold

These are beside the rules in [SPEC.md](SPEC.md).

- Practice and further tries never change a concert's answers, candles, score or history.
- Of all answers, only a practice song's first moves the level, streak or best.
- The guide only ever sings home, and never in the amen or while home is asked for.
- The switch "Hold the last chord" never changes the voice's pitch, or how an answer is judged or counted.
- The held chord only sounds with the sliding voice, while the switch is on and home is being asked for.
- The held chord leaves out the answer, as the closing chord does.
- A link with an unreadable number never passes for a friend's concert.
- On every screen, which means 320 by 568 pixels or larger, upright or on its side:
  - A message is wholly in view when it appears.
  - No words overlap or are cut off.
  - Whenever a song or a replay begins, the whole stage and the heading are in view. If they already are, nothing moves, and afterward the page can be scrolled freely.

## The other rules

### Songs

- A song opens with every voice on the home note. It has a chorus in each key, with a turn leading to the next, and ends with an amen of two chords.
- A lift is one, two or three semitones. A song climbs eleven at most, since twelve would end on the answer.
- The basses stay within E2 to C4, the tenors C3 to G4, the altos G3 to D5 and the sopranos C4 to A5, and no part crosses another. The lead sings each key's note, within F3 to E♭5.
- Both chords of the amen leave out the home note, though choruses and turns may pass through it. The amen goes from IV to I, or from ♭VI after a climb of three or seven, when IV would have the home note. After a climb of five or eight, a sixth or a second stands in for home in the closing chord. Other notes' overtones would bring home back, so the synthesizer also filters it out of the whole amen.
- The chart shows every amen as ? and I, since its chords' true names would give the climb away.
- A song can be started again before it's answered, but not paused or skipped.

### Answers

- The slider starts in its middle, on the last key's note, and goes an octave each way, even beyond the lead's range.
- An answer is home if it's less than 50 cents, or half a semitone, from the home note in any octave.
- The pull is how far the answer lies along the way from the first key to the last, from 0% to 100%, to the nearest percent. It's read in the octave that's closest to the staircase. If two are as close, it's the lower, unless the answer is named as the last key's note.
- The pull stays at 0% or 100% for two semitones past either end. An answer beyond that has no pull, and is left out of the average.
- "Just below the staircase." and "Just above the staircase." are said when the note is within those two semitones, in any octave, unless it's within a semitone of home or is named as a step's note. No headline says which way the voice slid.

### Holding the last chord

**Hold the last chord** is a switch on the "Where was home?" screen, in concerts, practice and further tries. It starts off, and stays as it was set until the page is reloaded.

- With it on, the choir softly holds the song's closing chord under the sliding voice. The four parts keep the notes and the vowel that they ended on, with any stand-in for home, and without the organ.
- The chord begins and stops with the voice, and doesn't move or start over as she slides. Answering, or starting the song again, ends it, and the result's "Home", "Yours" and "Last key" are sung alone.
- Switching while she sings brings the chord in or takes it out at once. She carries on with no new breath, and stops when she would have. Switching while she's silent makes no sound, and doesn't count as hearing her.
- The choir is in the same room as the voice, so its echo dies away as hers does, and outlasts the switch. It's about 17 dB down after a tenth of a second, and 45 dB after a second.
- Home is filtered out of the chord's overtones, but never out of the voice, who would otherwise dip as she passed it. So after a climb of five her own overtone can give a keen ear a hint. With the chord on and no sliding, home has 6.7% of the power in concert 93's third song.
- After a click on the switch, the arrow keys, Space and Enter work the slider. Reached by Tab, the switch keeps the focus, so Space turns it on and off.

### Concerts and links

- A concert has five songs, with one to five lifts, and each takes one answer. A candle is lit for each home that's found.
- The finale shows the concert's number, and **Challenge a friend** copies a link that gives a friend the same five songs. The link holds only that number, so a number has to keep its songs.
- The plain address opens the tab's own concert, which is the first that it played, or left for practice at that address. Playing a friend's link doesn't change that, but **New concert** does. That can strand an unfinished concert, since only its number leads back to its answers, and that isn't shown before the finale.
- If the address has a `concert` that isn't a number from 1 to 99999, the page doesn't guess. It opens what would open without one, and says "This link is damaged, so these may not be your friend's songs. Ask for it again."
- That warning stays at the top of the screen while the page scrolls. It ends when a song is started, even if the sound then fails, when a new concert is started, or when practice is entered or left. The damaged number stays in the address until practice or a new concert replaces it, so a reload before then warns again.
- **A link that's cut short to another concert's number can't be noticed.** `?concert=1234` for `?concert=12345` opens other songs, and says nothing.

### Practice

**Practice** is offered on each concert song's first screen and on the finale. Its songs have no end, and are sung, hidden, judged and replayed by the concert's rules. **Back to the concert** returns to where that was left.

- **The guide** is a soft voice that hums home, in the octave where the lead first sang it. It has no echo, and its overtones are all octaves. It begins with the first chorus. With Full it stops as the amen begins, with Part it stops as the last chorus begins, and with Off it never sings. A replay has no guide. The stage says when it's humming, except while the page is waiting for sound.
- **The level** is one to five lifts and a guide setting. Changing either, on a song's first screen, draws a new song and clears the streak. The first visit starts with Full, at the fewest lifts where the concert history has no songs or under half found, or else at five.
- Two finds in a row take Full to Part, Part to Off, and Off to one more lift with Part. Five lifts with Off stays. The streak then starts again.
- A miss clears the streak, and takes Off to Part, Part to Full, and Full to one less lift with Full. One lift with Full stays.
- The level and streak that are shown move as soon as a song is answered.
- **The best** is the most lifts at which a streak of two was made with Off.
- Every climb that the number of lifts allows is equally likely. Home is never that of the last practice song heard, nor of the last one begun, even if that never sounded.
- Stopping a song and starting it again keeps that song. Going back to the concert and returning draws a new one.
- Practice is in the address, as `?practice`. So a reload stays there, with a new song, but a friend's link opens its concert.

### Further tries

- **Try it with the guide** is offered after any miss, in a concert or in practice. It sings the same song with Full, whatever level is shown, and its result is marked "Not counted".
- A try has no first screen. So stopping it, or failed sound, goes back to the first answer's result, and "Lost it? Start this song again" starts the try again at once.

### What the browser keeps

- A tab keeps your answers to every concert that you play in it. They belong to the tab, so that two people who share a browser can take the same challenge. Closing a tab loses its unfinished concert.
- The history of concert answers stays in your browser. Another tab or browser can answer the same songs again, and the history counts each such answer that's given in its browser, toward practice's first level too.
- Songs can also be answered again after a reload if the tab's storage was full, cleared or damaged. When it's full, the page says "Your changes couldn't be saved on this device."
- From the first visit to practice on, the browser keeps the level, streak and best. Between tabs the latest change wins, but the best never falls.
- A practice song's first screen follows another tab's change of level, with a new song. A song that's under way keeps its own level, and its answer is then the latest change, which moves on from that level. A streak only carries over at the same level.
- A browser has no lock on its storage. So if two tabs save within a few milliseconds, one change to practice or to the history can be lost, with no warning.
- Saved answers, the saved level, and the number in a link are checked for range each time that they're read.

### Trouble with the sound

- If the browser holds up the sound, as when you leave the page and come back, the page waits for it. After three seconds it says "Waiting for sound…". A replay waits too, but says nothing.
- If the browser has no Web Audio, or refuses to open or start it, the page says so on the song's first screen, or on the result that a try began from, and asks for no answer. Each press tries again.
- Both messages are in a status region for screen readers, and the damaged link's warning is an alert.

### The screen

- The page scrolls to a message if it has to. So "Waiting for sound…" brings it back to the stage, even if it was scrolled away during the song.
- Pressing a step, or "Home", "Yours" or "Last key", isn't a replay, and doesn't scroll. Nor does the guide's sign.
- A phone on its side has the words beside the stage, since it's too low for one above the other. On an upright phone, the slider leaves room for the switch's row above "This is home".
- The finale's list grows to fit its rows, and the page scrolls down to them.
- A toast, and the notice that storage is full, float over the foot of the page until they go or are dismissed.
- A browser without CSS's `scroll-state` queries may jump back by up to the header's height as a song begins.

## What's proved

**Songs**

- The final key is the opening key plus the listed steps, and is never the opening key again. The closing chord has that final key in its bass.
- Every voice opens on the note that the answer is judged against. In every chord the parts keep to their ranges and don't cross, and each key's note is in the lead's range.
- Each chorus is in the key that its step is labeled with. It starts, arrives and ends on that key's chord, each voice has a note of the chord that's named, and the lead sings only that key's note. Each turn is in the coming key. The rest of the opening is in the first key, and the amen begins in the last. The replay, and a step that's pressed, come to rest in the same keys.
- Neither the choir nor the lead has the home note in either chord of the amen, in any octave. The amen's words, vowels, lengths and chord names are the same after every climb.
- Given a song's keys, the arranger always finishes.

**What the speakers are given**

These proofs are about the notes that the page hands to its synthesizer. They don't cover when each note sounds, or how it sounds.

- Every score that the page plays has exactly the notes that were written, for the same voices and in the same order. So the ranges, the opening note and the amen's notes hold for the score too.
- A song only ends in "Where was home?" if the speakers last reported that they were playing it. That their report is true, and that nothing else brings up the question, are only tested.
- In a song's score, the guide changes nobody else's notes, has no note but home, and has none in the amen. The speakers are told to hush before home is asked for.
- The guide is written into just the phrases that its setting calls for. That the page picks the right setting, and that a replay has no guide, are only tested.
- The speakers are only given a chord to hold while the voice is singing, the switch is on and home is being asked for. That it begins and ends with the voice is only tested.
- The held chord has the song's final key in its bass, has no home note, and asks for home's overtones to be muted. That the rest of it is the song's closing chord is only tested.
- The switch only starts or ends that chord, and gives the speakers nothing while the voice is silent. That it doesn't move the slider, count as hearing her, or change how an answer is judged or counted is only tested.
- The sliding voice passes its pitch to the speakers unchanged. That this pitch follows the slider is only tested.

**Answers**

- Answers that are whole octaves apart get the same verdict. One counts as home just when the rule above says so, and its miss is the distance to the closest home note.
- Every answer is read in the octave that's closest to the staircase. Its pull is its share of the climb, rounded and treated past either end as the rules above say. The last key's note has a pull of 100%, and never counts as home.
- The headline and the pull's sentence agree with that figure. For instance, "You found home." comes with under 50%, and "The last chorus got you." with 50% or more.
- The headlines for just below and just above the staircase are said just when their rule says. That no headline says which way the voice slid is only tested.
- The middle of the slider is the last key's note, and home can be reached exactly from there, going either down or up. That each question starts in the middle is only tested.
- A result names the opening key as home, and its sum has the opening key, each lift and the final key.
- The finale's counts and totals are those of its answers.

**Concerts**

These proofs only hold within one tab, and while its storage works.

- A concert has its five songs, with their numbers of lifts. None is skipped, and a second answer can't replace the first.
- Adding to a tab's record of answers never loses or replaces one, in any concert. A concert that's opened with those answers has them all, and is at its first unanswered song.
- Converting a record from version 1 of its layout keeps each concert's answers. That the page reads such a record is only tested.

**Practice and further tries**

- A concert and its history only take a new answer when practice is off and the song has no answer yet.
- The only answer that's counted toward the level, streak and best is the first to a practice song.
- Counting a find or a miss moves those three exactly as listed above, and choosing another level clears the streak. After a miss, the next level has a guide, and no more lifts than the song that was missed. Neither counting nor choosing ever lowers the best.
- The first level is the one that the history calls for.
- A practice song has its level's number of lifts, and never repeats the home that the page remembers as last heard. That it remembers the right one is only tested.

## What's only tested

The tests in site/src also check these things, which aren't proved.

- **Songs.** Drawing a song's keys finishes, chords are whole, the amen's two differ, chords and notes have their right names, the tune rises with each lift, and the notes are in time with the page. The page plays the song that it then judges, and judges the note that the slider sang.
- **The held chord.** It's whole, and is never under the result's notes. The switch keeps its setting until a reload, works by keyboard, hands the keys back after a click, and fits a phone.
- **Links.** A concert's number keeps its songs: concert.tests pins the keys and lifts of all 99,999 concerts, and every note of all five songs in a thousand of them. A whole link plays its own songs and says nothing, and a damaged one says so, on every screen that it can open on.
- **Practice.** Each answer is counted as the find or miss that it was. The climbs are equally likely, over 10,000 songs for each number of lifts. A try is the same song, "Back to the concert" returns to where it was left, and the guide is shown for just the time that it hums.
- **Saving.** The page saves its record of answers and reads it back, and adds each new answer to the history. If Back brings up a page from before its song was answered, it catches up with that record. The browser keeps the level, streak and best across reloads and tabs.
- **Layout.** Messages, the stage and the heading are in view, on the smallest screens and on others that are drawn at random, from different scrolls.
- **The rest of what the page shows and does.** That takes in the staircase's shape, the other words, that the amen's screen reads the same after every climb, when the sound's two messages come and go, the averages, the history, the slider and interrupted gestures.

The scripts in test/ run the built page in Chromium, and are what tests its synthesizer. Those in slow/ are run by hand.

- **voices.mjs** checks the notes that each singer and organ pipe is given in one song.
- **sound.mjs** records that song. It checks the opening note, the home chord and the closing chord, that nothing clips, and that the sliding voice is within five cents of where it's put.
- **closing.mjs** records an amen after each of the eleven climbs, with the organ and the last chorus's echo. In each chord, the home note has to have under 2% of the power from E2 to C7. The first chord's notes all have to be heard, and the closing chord's have to be the three loudest. slow/every_closing.mjs does that from all twelve keys, and the most that it has found is 0.7%.
- **guide.mjs** records one try, whole and with the guide and the choir apart. The guide has to hold middle C from the first chorus to the amen, leave no echo, and end at Stop. In each chord of the last chorus it has under half the choir's power, and C has at least 5% of the whole. In the amen C has under 2%, and nothing clips.
- **held_chord.mjs** records the sliding voice and the held chord, together and apart. Through a drag of 20 seconds the chord has to keep its notes, and between a tenth and a half of her power in each second. Sliding mustn't change the chord's samples, nor switching the voice's, and nothing clips. After climbs of five and eight, home has to have under 2% of the chord's power. slow/every_held_chord.mjs checks that share, the notes and the loudness after every climb from every key, and the most that it has found is 1.1%.
- **silent.mjs** checks that the page says when Web Audio is missing, refused or closed, and that the next press plays the song.
- **stalled.mjs** checks that the page waits while the sound is held up, and says so.
- **challenge.mjs** checks that the finale shows its link if the browser refuses the clipboard.
- **words.mjs** measures the words of each scene on 39 screens, for overlaps and cuts. A device's own fonts may be wider.

## The code

The page is in site/src, and app.stet has the claims that cover all of it.

| Files | Job |
|-|-|
| pitch, journey, slide, verdict, concert, bookmark, tally, level, exercise | The rules of the game |
| chord, chart, voicing, song, guide, replay | The arranger |
| staircase, wording | What to draw and say |
| game, practice | The song that's up, what it counts as, and its phase |
| conductor | Taking that song to its result, and starting and stopping what's sung |
| question | The slider and the held chord |
| navigation | The ways to the next song, to a new concert, and in and out of practice |
| address, saved | The address with its warning, and what the browser keeps |
| performance, soloist | What the choir and the lead are singing at this moment |
| sound/ | The synthesizer, which uses Web Audio and no samples |
| views/ | The markup, with each file's styles beside it. All of the page's own scrolling is in in_view |

The .tests files share their setup in helpers.tests. The scripts share test/rig, where browser.mjs opens the page, in_page.mjs works its controls and records it, and measuring.mjs measures the sound. endings.mjs and questions.mjs there have the checks that test/ and slow/ both run.

To drive the page with `stet eval`, give it site/src/app.tests, whose speakers are fakes. The real ones keep their own time, which a simulated `wait` doesn't move.

A tab stores its answers in version 2 of `Bookmark`'s layout. A build that only knows version 1 can't read them, so going back to one loses the answers in any tab that's open.

The page uses Stet's look, with its switch, and its icons and toasts. The sound's two messages and the damaged link's aren't toasts, since the page has to take them down itself, as soon as the sound works or the listener moves on. It leaves widgets/range_slider, which is for two thumbs, and widgets/shortcuts, since the only keys are the slider's own. It leaves extra/data_table too, because the finale is a list of five pictures in the order that they were sung, with nothing to sort or filter.
