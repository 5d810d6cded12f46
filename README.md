# Remember the First Key

A game for the ear. A synthesized gospel choir sings a home note, and then lifts its chorus through new keys. Hold that note in your head, and slide one voice back to it when the song ends.

Drag the light, or use the arrow keys, and press **This is home**. The choir then climbs the staircase again with its keys named, and a line shows how far the last chorus pulled your memory. Press a step to hear your note in that key.

A concert has five songs, with one to five lifts. At the end you can copy a link that gives a friend the same five. A reload keeps your answers, and your history stays in your browser.

    stet run --watch      # serves the page
    stet prove            # proves the claims
    stet test --scripts   # runs the tests, which need Node 22.15 or later, and Chromium
    stet release          # writes the site to site/dist

It's written in Stet, whose pages are experimental. It has only been tried in Chromium, and its sound has been measured but not yet judged by ear.

## Choices that the brief left open

- An answer is home if it's less than 50 cents, or half a semitone, from the home note in any octave.
- The pull is how far the answer lies along the way from the first key to the last, from 0% to 100%. It's read in the octave that's closest to the staircase. An answer that's over two semitones beyond either end has no pull, and is left out of the average.
- A lift is one, two or three semitones. A song climbs eleven at most, since twelve would end on the answer.
- Only the closing chord has to leave out the home note. Earlier chords may pass through it, and another note's overtones may still hint at it.
- A song can be started again before it's answered, but not paused or skipped.

## What's proved

- The final key is the opening key plus the listed steps, and is never the opening key again. The closing chord has that final key in its bass.
- Answers that are whole octaves apart get the same verdict. The home note has a pull of 0%. The last key's note has a pull of 100%, and never counts as home.
- In every chord, the basses stay within E2 to C4, the tenors C3 to G4, the altos G3 to D5 and the sopranos C4 to A5, and no part crosses another. Each key's note, which the lead sings, is within F3 to E♭5.
- Neither the choir nor the lead has the home note in the closing chord, in any octave.
- The sliding voice doesn't start at home, and can reach it exactly, going either down or up.
- Within a concert, no song is skipped, and a second answer can't replace the first.

These are about the notes that are written for any song that the arranger finishes.

## What's only tested

- That the arranger does finish, that its chords are whole, that each chorus arrives in its own key, and that the tune rises with each lift.
- That the page asks its speakers for those notes. test/sound.mjs also records one song from the built page. It checks the opening note, the home chord and the closing chord, that nothing clips, and that the sliding voice is within five cents of where it's put.
- What the page shows and does: the staircase, the words, the totals, the slider, interrupted gestures, and saving.

## The code

It's all in site/src.

| Files | Job |
|-|-|
| pitch, journey, slide, verdict, concert, tally | The rules of the game |
| chord, chart, voicing, song, replay | The arranger |
| staircase, wording | What to draw and say |
| game, performance, soloist, saved | The page's state |
| sound/ | The synthesizer, which uses Web Audio and no samples |
| views/ | The markup, with each file's styles beside it |

The page uses Stet's look, icons and toasts. It leaves widgets/range_slider, which is for two thumbs, and widgets/shortcuts, since the only keys are the slider's own. It leaves extra/data_table too, because the finale is a list of five pictures in the order that they were sung, with nothing to sort or filter.
