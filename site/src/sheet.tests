fn tags_at(places: [Int]) -> List<Tag> {
  List.filled_by(places.size, at => Tag { place: places[at], day: 0, serial: at + 1 })
}

fn shape(sheets: [Sheet]) -> List<(Int, Int)> {
  sheets.map(sheet => (sheet.blanks, Int(sheet.tags.size)))
}

test "used labels are on the first sheet alone, and a new place may start a new sheet" {
  tags = tags_at([0, 0, 0, 0, 0, 2, 2, 2, 2, 3])
  expect shape(fill_sheets(tags, 4, 1, false)) == [(1, 3), (0, 4), (0, 3)]
  expect shape(fill_sheets(tags, 4, 1, true)) == [(1, 3), (0, 2), (0, 4), (0, 1)]
  expect fill_sheets([], 4, 3, true).is_empty()
}
