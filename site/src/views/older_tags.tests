import test_tabs { BrowserTab, css, role }
import ../helpers { choose_check, monday, print, print_first_sheet, reopen_after, show_tool }
import ../shelves { Rounds, open_after }
import ../wording { date_text }

with test_tabs

// The parts of the page that have this text.
fn parts_saying(tab: BrowserTab, text: Str) -> List<Text> {
  var parts = List<Text>()
  if tab.has_text(css(".findings"), text) { parts.push("findings") }
  if tab.has_text(css(".controls"), text) { parts.push("checks") }
  for tool in ["Misreadings", "Description"] {
    show_tool(tab, tool)
    if tab.has_text(role(:tabpanel), text) { parts.push(tool) }
  }

  tab.click("Download")
  if tab.downloads().last()?.text().contains(text) else false { parts.push("download") }
  parts
}

fn leaving_out(last_date: Str) -> Text {
  "These promises leave out older tags, which were printed with other parts, alphabet or check. The last of them is on the shelf through {last_date}."
}

test "the promises leave out an older scheme's tags, until the last has left the shelf" {
  set_time_limit(120s)
  everywhere: List<Text> = ["findings", "checks", "Misreadings", "Description", "download"]
  march = print_first_sheet()
  choose_check(march, "sum")
  expect parts_saying(march, leaving_out("30 May 2027")) == everywhere
  march.click("Keep my changes")
  expect parts_saying(march, leaving_out("30 May 2027")) == everywhere
  expect march.is_visible("One wrong character: always caught")
  march.reload()
  expect parts_saying(march, leaving_out("30 May 2027")) == everywhere

  last_day = reopen_after(march, 90)
  expect parts_saying(last_day, leaving_out("30 May 2027")) == everywhere
  expect parts_saying(reopen_after(last_day, 1), "leave out").is_empty()
}

test "the promises leave out nothing once the check is back, or for a new mark" {
  tab = print_first_sheet()
  if each(true, false) {
    choose_check(tab, "sum")
    choose_check(tab, "luhn")
  } else {
    show_tool(tab, "Your resort")
    tab.type("Mark for Pool", "W")
    tab.click("Keep my changes")
  }

  expect parts_saying(tab, "leave out").is_empty()
}

test "with tags of two schemes, the promises give the last date of those that they leave out" {
  set_time_limit(120s)
  tab = print_first_sheet()
  choose_check(tab, "sum")
  tab.click("Keep my changes")
  tab.type("Date", "2027-03-08")
  print(tab)
  for (check, last_date) in [("barcode", "6 Jun"), ("sum", "30 May"), ("luhn", "6 Jun")] {
    choose_check(tab, check)
    expect tab.texts(css(".findings .older-tags")) == [leaving_out("{last_date} 2027")]
  }
}

test "any part of the page that promises a catch says which tags it leaves out" (rounds: Rounds) {
  set_time_limit(120s)
  (tab, design, papers) = open_after(rounds)
  older = papers.filter(it => not it.is_dropped and it.printed_with.layout != design.layout)
  last_day = older.map(it => it.last_day(design)).filter(last => last >= monday).max()
  for tool in ["Misreadings", "Your resort", "Test a code", "Print tags", "Description"] {
    show_tool(tab, tool)
    for part in [css(".stage"), css(".controls"), role(:tabpanel)] {
      if last_day is some(last) {
        if ["always", "is caught", "catches all"].any(words => tab.has_text(part, words)) {
          expect tab.has_text(part, leaving_out(date_text(last)))
        }
      } else {
        expect not tab.has_text(part, "leave out")
      }
    }
  }
}
