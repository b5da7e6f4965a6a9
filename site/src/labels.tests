test "every sheet fits its paper" {
  for label in Label.all {
    expect F64(label.columns) * (label.width + label.gap) - label.gap < label.paper.width
    expect F64(label.rows) * label.height < label.paper.height
  }
}

test "a long code on a small label is too small to read" {
  // The key fob has 30.05 mm for text, so each of 9 characters is 3.34 mm wide and 3.77 mm tall.
  expect Label.key_fob.letter_height(9).to_fixed(2) == "3.77"
  expect Label.key_fob.is_legible(11) and not Label.key_fob.is_legible(12)
}
