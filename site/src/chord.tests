const major_scale = [0, 2, 4, 5, 7, 9, 11]
const romans: List<Text> = ["i", "ii", "iii", "iv", "v", "vi", "vii"]

// Reads a label as a musician would, in C. The first note is the bass.
fn notes_named(label: Str) -> List<PitchClass> {
  (symbol, over) = label.cut('/')
  (plain, shift) = if symbol.strip_prefix("♭") is some(rest) {
    (rest, -1)
  } else if symbol.strip_prefix("♯") is some(rest) {
    (rest, 1)
  } else {
    (symbol, 0)
  }

  roman = plain[..plain.bytes.skip(0, ascii_set("IViv"))]
  root = major_scale[romans.find(roman.lower_ascii()) else panic("it's a numeral")] + shift
  third = if roman == roman.lower_ascii() { 3 } else { 4 }
  above_root: List<Int> = match plain[roman.size..] {
    "" => [0, third, 7]
    "6" => [0, third, 7, 9]
    "7" => [0, third, 7, 10]
    "add9" => [0, third, 7, 14]
    "°7" => [0, 3, 6, 9]
    else => panic("it's a known kind of chord")
  }

  bass = over?.to_int().map(degree => major_scale[degree - 1]) else root
  ([bass] + above_root.map(interval => root + interval)).map(note => pitch.class_of(note))
}

test "every chord has just the notes that its name says" {
  numeral = Numeral.all[each(0..Numeral.all.size)]
  (named, chord) = (notes_named(numeral.label), numeral.in_key(0))
  expect chord.bass == named[0]
  for note in 0..12 { expect chord.has(note) == named.has(note) }
}
