// The counts here come from a separate program, which listed the whole shelf and read each code.
import test_tabs { css, open_tab, wait }
import ../example { example }
import ../grouping { bare }
import ../helpers { choose_check, choose_serial_width, open_design }
import ../layout { Layout }
import ../marks { change_layout }

with test_tabs

test "Luhn stops every slip, but lets a few swaps through" {
  tab = open_tab("/")
  expect tab.texts(css("#mix-ups :is(strong, b)"))
    == ["Every slip is caught", "always caught", "8 of 1,197 passed"]
  expect tab.texts(css("#trial-leap .result")) == ["475 of 971 passed"]
  expect tab.attribute(css("#trial-swap .bar"), "aria-label")
    == "1185 caught, 4 name no item, 8 pass"
  expect tab.texts(css("#examples tbody tr:first-child td")) == [
    "Neighbors swapped",
    "P-M0-0Z-0",
    "P-M0-Z0-0",
    "Pool, 26 Dec 2026, item 992 (unusually high)",
  ]
  expect tab.texts(css("#examples tbody tr:first-child .changed")) == ["Z", "0"]
}

test "with no check, only the length is promised" {
  tab = open_tab("/")
  choose_check(tab, "none")
  expect tab.texts(css("#mix-ups :is(strong, b)"))
    == ["Slips can go unnoticed", "24,187 of 38,750 passed", "463 of 958 passed"]
  expect tab.count(css(".trials .success")) == 1
  expect tab.texts(css("#trial-length .result")) == ["always caught"]
}

test "rising weights are promised to catch slips only in an alphabet of prime size" {
  tab = open_tab("/")
  choose_check(tab, "weighted")
  expect tab.is_visible("Slips can go unnoticed")
  tab.click("Clear 23")
  expect tab.is_visible("Every slip and swap is caught")
  expect tab.has_text(css("#trial-leap .result"), "none of")
  expect tab.is_visible("None of those tried would pass.")
}

test "a refused scheme promises nothing" {
  tab = open_tab("/")
  choose_serial_width(tab, 1)
  expect tab.count(css("#mix-ups, .trials")) == 0
  expect tab.is_visible("A refused scheme can't be used. Mend it above, and this will come back.")
}

test "a bar's parts are as wide as their counts" {
  tab = open_tab("/")
  choose_check(tab, "none")
  bar = tab.bounding_box(css("#trial-leap .bar"))
  for (part, count) in [("names_nothing", 496.0), ("passes", 239.0)] {
    expect (tab.bounding_box(css("#trial-leap .{part}")).width - bar.width * count / 735.0).abs()
      < 1.0
  }
}

test "the search finds a code or its misreading as it's shown, or with no separators" {
  tab = open_tab("/")
  tab.click(each("By part", "Threes", "Dot", "Space"))
  row = tab.texts(css("#examples tbody tr:nth-child(2) .code"))
  for shown in row {
    for typed in [copy shown, bare(shown).utf8_lossy()] {
      tab.type(css("#examples input[type=search]"), "nothing")
      wait(1s)
      expect tab.count(css("#examples .code")) == 0
      tab.type(css("#examples input[type=search]"), typed)
      wait(1s)
      expect tab.texts(css("#examples .code")).has(shown)
    }
  }
}

test "a listed misreading shows whole on a narrow screen, even with the longest code" {
  set_time_limit(120s)
  var design = example
  if each(false, true) {
    design.grouping = :twos
    longest = Layout { ..design.layout, place_width: 2, dating: :count(4), serial_width: 4 }
    change_layout(edit design, longest)
  }

  tab = open_design(design)
  for width in [390, 360, 900] {
    tab.resize(width, 800)
    expect tab.texts(css("#examples tbody tr:first-child td")).size == 4
    expect not tab.overflows_horizontally(css("#examples :is(td, div:has(> table))"))
    for box in tab.bounding_boxes(css("#examples td")) { expect box.x + box.width <= F64(width) }
  }
}
