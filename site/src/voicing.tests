import ./chord { Numeral }
import ./pitch { PitchClass }

test "a C chord under the E above middle C is in close harmony" {
  voicing = choose(Numeral.one.in_key(0), 64, none)
  expect voicing == Voicing { bass: 48, tenor: 55, alto: 60, soprano: 64 }
}

test "the bass takes the nearer octave" {
  low = Voicing { bass: 43, tenor: 64, alto: 67, soprano: 72 }
  high = Voicing { bass: 55, tenor: 64, alto: 67, soprano: 72 }
  expect choose(Numeral.four.in_key(0), 72, low).bass == 41
  expect choose(Numeral.four.in_key(0), 72, high).bass == 53
}

test "every chord is sung in full in every key, even if the melody is out of reach" {
  for numeral in Numeral.all {
    for key in 0..12 {
      for melody in [50, 70, 95] {
        wanted = numeral.in_key(key)
        voicing = choose(wanted, melody, none)
        sung = [voicing.tenor, voicing.alto, voicing.soprano].map(note => pitch.class_of(note))
        expect sung.sorted() == wanted.tones.sorted()
      }
    }
  }
}
