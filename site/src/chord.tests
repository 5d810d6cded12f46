test "a one chord over its third is only named plainly if it has no other note" {
  chord = Numeral.one_over_three
  expect chord.label != "I/3" or chord.tones.all(tone => tone is 0 | 4 | 7)
}
