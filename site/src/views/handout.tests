import test_tabs { css }
import ../helpers { open_tool, show_tool }

with test_tabs

test "the description works the sample tag, and can be copied or downloaded" {
  tab = open_tool("Description")
  tab.click("Copy")
  tab.click("Download")
  copied = tab.copied() else ""
  expect tab.downloads().map(file => file.text()) == [copied]

  // P is 22, and doubled that's 1 and 12 in base 32. K is 19, and doubled that's 1 and 6.
  for line in [
    "For example, P-P1-0K-M is Pool, 1 Mar 2027, item 19.",
    "For 1 Mar 2027, that number is 705.",
    "In the example, 13 + 22 + 2 + 0 + 7 + 20 = 64.",
  ] {
    expect tab.texts(css("article p")).has(line) and copied.contains(line)
  }
}

test "the downloaded text keeps a right-to-left name apart from its date" {
  tab = open_tool("Your resort")
  tab.type("Name of place 1", "בריכה")
  show_tool(tab, "Description")
  tab.click("Download")
  expect tab.downloads()[0].text().contains("is \u{2068}בריכה\u{2069}, 1 Mar 2027, item 19.")
}
