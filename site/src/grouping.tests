import ./helpers { plain }

test "each grouping puts its separators where its name says" {
  checked = Layout { ..plain, check: :sum }
  expect Grouping.all.map(grouping => grouping.apply(checked, :dash, "70108428"))
    == ["7-0108-42-8", "70-10-84-28", "701-084-28", "7010-8428", "70108428"]
  expect Grouping.threes.apply(plain, :dot, "7010842") == "701.084.2"
}

expect bare(" p-7k.0c/4 ") == "P7K0C4".bytes
expect bare("p\u{2013}7k\u{a0}0c") == "P7K0C".bytes
expect bare("P?7") == "P?7".bytes
