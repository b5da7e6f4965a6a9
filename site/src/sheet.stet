// Which tags go on which sheet of labels.
import ./design { Tag }

// The first `blanks` labels, row by row, were used before, so nothing is printed on them.
pub data Sheet { blanks: Int, tags: List<Tag> }

fn Sheet.filled(self) -> Int { @blanks + @tags.size }

// With `is_by_place`, each place starts on a new sheet.
pub fn fill_sheets(tags: [Tag], per_sheet: Int, used: Int, is_by_place: Bool) -> List<Sheet> {
  require 0 <= used < per_sheet

  // No tag is lost, repeated or moved, and none falls on a used label or off the end of its sheet.
  claim result.flat_map(sheet => sheet.tags) == tags
  claim every at, sheet in result {
    sheet.blanks == (if at == 0 { used } else { 0 })
      and sheet.tags.size > 0
      and sheet.filled() <= per_sheet
  }

  // Sheets that are handed out aren't shared, and there's no other reason to leave a gap.
  claim every sheet in result {
    every tag in sheet.tags {
      if is_by_place { tag.place == sheet.tags[0].place }
    }
  }

  claim every at in 1..result.size {
    result[at - 1].filled() == per_sheet
      or (is_by_place and result[at - 1].tags[0].place != result[at].tags[0].place)
  }

  var sheets = List<Sheet>()
  for done, tag in tags {
    invariant sheets.flat_map(sheet => sheet.tags) == tags[..done]

    if sheets.last() is some(sheet)
        and sheet.filled() < per_sheet
        and (not is_by_place or sheet.tags[0].place == tag.place) {
      sheets[sheets.size - 1].tags.push(tag)
    } else {
      sheets.push(Sheet { blanks: if sheets.is_empty() { used } else { 0 }, tags: [tag] })
    }
  }

  sheets
}
