// Shares a chord's notes among the four parts of the choir.
import ./chord { Chord, Numeral }
import ./pitch { Note, PitchClass }

// The ranges are E2 to C4, C3 to G4, G3 to D5, and C4 to A5.
pub table Part | lowest: Note | highest: Note {
  bass         | 40           | 60
  tenor        | 48           | 67
  alto         | 55           | 74
  soprano      | 60           | 81
}

// Every voice is in its range, and none crosses another.
pub type Voicing {
  pub readonly bass: Note,
  pub readonly tenor: Note,
  pub readonly alto: Note,
  pub readonly soprano: Note,
}
  claim 40 <= @bass <= 60 and 48 <= @tenor <= 67 and 55 <= @alto <= 74 and 60 <= @soprano <= 81
  claim @bass <= @tenor <= @alto <= @soprano

pub fn Voicing.note(self, part: Part) -> Note {
  claim part.lowest <= result <= part.highest

  match part {
    :bass => @bass
    :tenor => @tenor
    :alto => @alto
    :soprano => @soprano
  }
}

pub spec fn Voicing.spells(self, chord: Chord) -> Bool {
  @bass % 12 == chord.bass and chord.has(@tenor) and chord.has(@alto) and chord.has(@soprano)
}

// How many semitones a note is above the nearest `key` that's at or below it.
spec fn degree(note: Int, key: Int) -> Int { (note - key + 12) % 12 }

pub spec fn Voicing.is_numeral(self, numeral: Numeral, key: Int) -> Bool {
  degree(@bass, key) == numeral.bass and every note in [@tenor, @alto, @soprano] {
    degree(note, key) == numeral.bass or numeral.tones.has(degree(note, key))
  }
}

pub proof fn spells_its_numeral(voicing: Voicing, numeral: Numeral, key: PitchClass) {
  require voicing.spells(numeral.in_key(key))
  claim voicing.is_numeral(numeral, key) by { cases numeral }
}

// The bass has the key's own note, and everyone else has a note of its major chord.
pub spec fn Voicing.rests_in(self, key: Int) -> Bool {
  degree(@bass, key) == 0
    and every note in [@tenor, @alto, @soprano] { degree(note, key) is 0 | 4 | 7 }
}

// Chooses the fullest voicing that follows smoothly from the one before, with the sopranos near
// `melody`.
pub fn choose(chord: Chord, melody: Note, before: Voicing?) -> Voicing {
  claim result.spells(chord)
  claim never panics

  candidates(chord).min_by(voicing => cost(voicing, chord, melody, before))
    else panic("each range spans an octave, so every part can at least sing the bass's note")
}

// There's always a voicing in which each part sings the bass's note, as low as it can.
spec fn lowest_unison(part: Part, chord: Chord) -> Note {
  pitch.first_from(part.lowest, chord.bass)
}

fn candidates(chord: Chord) -> List<Voicing> {
  claim every voicing in result { voicing.spells(chord) }
  claim not result.is_empty()

  var found = List<Voicing>()
  basses = notes_for(:bass, chord, 0)
  for b, bass in basses {
    invariant found.size > 0 or not basses[..b].has(lowest_unison(:bass, chord))

    if bass % 12 != chord.bass { continue }
    tenors = notes_for(:tenor, chord, bass)
    for t, tenor in tenors {
      invariant found.size > 0 or not tenors[..t].has(lowest_unison(:tenor, chord))

      altos = notes_for(:alto, chord, tenor)
      for a, alto in altos {
        invariant found.size > 0 or not altos[..a].has(lowest_unison(:alto, chord))

        sopranos = notes_for(:soprano, chord, alto)
        prove if alto == lowest_unison(:alto, chord) {
          sopranos.has(lowest_unison(:soprano, chord))
        }

        for soprano in sopranos { found.push(Voicing { bass, tenor, alto, soprano }) }
      }
    }
  }

  found
}

// The chord's notes that a part can sing without going under the part below it.
fn notes_for(part: Part, chord: Chord, below: Note) -> List<Note> {
  claim every note in result {
    part.lowest <= note <= part.highest and note >= below and chord.has(note)
  }

  claim every note in max(part.lowest, below)..=part.highest {
    if chord.has(note) { result.has(note) }
  }

  var notes = List<Note>()
  for note in max(part.lowest, below)..=part.highest {
    if chord.has(note) { notes.push(note) }
  }

  notes
}

// The weights put a whole chord first, then the tune, then clear spacing, and then easy lines.
fn cost(voicing: Voicing, chord: Chord, melody: Int, before: Voicing?) -> Int {
  leaps = before.map(previous => motion(previous, voicing)) else 0

  // Aiming a quarter of a semitone high leaves no ties, so that the tune is the same in every key.
  off_melody = (4 * (voicing.soprano - melody) - 1).abs()
  50_000 * missing_tones(voicing, chord) + 100 * off_melody + 6 * awkwardness(voicing) + leaps
}

fn missing_tones(voicing: Voicing, chord: Chord) -> Int {
  sung = [voicing.tenor % 12, voicing.alto % 12, voicing.soprano % 12]
  chord.tones.count(tone => not sung.has(tone))
}

// A gospel choir keeps its upper parts within an octave, and well clear of the bass.
fn awkwardness(voicing: Voicing) -> Int {
  max(0, voicing.soprano - voicing.tenor - 12) + max(0, 7 - (voicing.tenor - voicing.bass))
}

fn motion(from: Voicing, to: Voicing) -> Int {
  Part.all.sum(part => (to.note(part) - from.note(part)).abs())
}
