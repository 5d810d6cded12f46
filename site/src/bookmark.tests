test "a bookmark of version 1 opens with the same answers" {
  (stored, number, to_16, to_40): (Str, Number?, List<Pitch>, List<Pitch>) = each(
    (`{}`, none, [], []),
    (`{"number":16,"answers":[6000]}`, some(16), [6000], []),
    (`{"number":16,"answers":[6000],"earlier":[[40,[6100]]]}`, some(16), [6000], [6100]),
    (`{"number":16,"answers":[6000,6200],"earlier":[[16,[6000]]]}`, some(16), [6000, 6200], []),
    (`{"number":16,"answers":[],"earlier":[[16,[6000]]]}`, some(16), [], []),
    (`{"number":null,"answers":[6000],"earlier":[[40,[6100]]]}`, none, [], [6100]),
  )

  opened = json.decode_saved<Bookmark>(stored)
  expect opened.number == number
  expect opened.answers_to(16) == to_16 and opened.answers_to(40) == to_40
}

test "a bookmark is stored with each concert's answers once" {
  var bookmark = Bookmark()
  for number in [16, 40] {
    _ = bookmark.keep(number, [6000 + number])
    bookmark.move_to(number)
  }

  bookmark.move_to(16)
  stored = json.encode(bookmark)
  expect stored == `{"stet_version":2,"number":16,"answers":[[16,[6016]],[40,[6040]]]}`
  expect json.decode_saved<Bookmark>(stored) == bookmark
}
