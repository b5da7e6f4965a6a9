import test_tabs { css }
import ../design { model_code, model_part }
import ../grouping { Grouping, Separator }
import ../helpers {
  Choices, clear_out_on, day, keep_to_lines, monday, open_design, open_order, sample_code,
  show_tool, totals,
}

with test_tabs

test "in any design, a tag shows its own code, and the box reads that back" (
  choices: Choices,
  grouping: Grouping,
  separator: Separator,
  serial: u32,
) {
  set_time_limit(120s)
  design = choices.design(grouping, separator)
  tab = open_design(design)
  sample = Tag { place: 0, day: monday, serial: min(19, design.serials_a_day()) }
  expect sample_code(tab) == model_code(design, sample)
  for part in design.layout.part_order {
    expect tab.texts(css(".sample .code .{part.name}")).join("") == model_part(design, sample, part)
    expect tab.texts(css(".key .{part.name} dt")) == [model_part(design, sample, part)]
  }

  first = Int(serial) % (design.serials_a_day() - 1) + 1
  show_tool(tab, "Print tags")
  tab.type("How many", "2")
  tab.type("Place", "Spa")
  tab.type("Date", "2027-02-20")
  tab.type("First serial", "{first}")
  tags = [first, first + 1].map(it => Tag { place: 1, day: day("2027-02-20"), serial: it })
  codes = tab.texts(css(".sheet .code"))
  expect codes == tags.map(tag => model_code(design, tag))
  expect tab.texts(css(".label:last-child .details span"))
    == ["Spa", "No. {first + 1}", "20 Feb 2027", "Keep to 1 Mar 2027"]

  show_tool(tab, "Test a code")
  tab.type("Code to test", codes[1])
  expect tab.texts(css(".answer dd"))
    == ["Spa", "20 Feb 2027", (first + 1).with_commas(), "1 Mar 2027"]
}

test "labels have their own date's clear-out, in both ways of printing" {
  set_time_limit(120s)
  tab = open_order()
  codes = tab.texts(css(".label .code"))
  clear_out_on(tab, "Wednesday")
  expect totals(tab) == "443 tags on 24 sheets"
  expect tab.texts(css(".label .code")) == codes
  found = tab.texts(css(".label .details div:last-child span:first-child"))
  expect found.size == 443 and Set.of(found).size == 7
  expect keep_to_lines(tab, ".label")
    == found.map(date => "Keep to {if date < "5 Mar" { 2 } else { 9 }} Jun 2027")

  tab.click("One day")
  expect keep_to_lines(tab, ".label:first-child") == ["Keep to 2 Jun 2027"]
}
