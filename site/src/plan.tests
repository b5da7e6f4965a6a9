import ./helpers { friday }

const tags = List.filled_by(3, at => Tag { place: at / 2, day: friday, serial: at + 1 })

test "a plan is laid out after the used labels, with each place on a new sheet if that's asked" {
  plan = Plan.ready([], tags)
  expect plan.lay_out(:standard, 20, false)
    == :sheets([Sheet { blanks: 20, tags: tags[..1] }, Sheet { blanks: 0, tags: tags[1..] }])
  expect plan.lay_out(:standard, 0, true)
    == :sheets([Sheet { blanks: 0, tags: tags[..2] }, Sheet { blanks: 0, tags: tags[2..] }])
}

test "a bad number of used labels stops a plan, unless something else already has" {
  used = each(none, some(-1), some(21))
  expect Plan.ready([], tags).lay_out(:standard, used, false)
    == :stopped(:blocked("Enter from 0 to 20 labels already used."))
  expect Plan.stopped(:nothing_missing).lay_out(:standard, used, false)
    == :stopped(:nothing_missing)
}
