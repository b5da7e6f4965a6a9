// What earlier versions of the page saved, which has to go on opening. Each text is as its version
// wrote it, so don't bring one up to date. A version has the number of its file in saved/.
//
// Version 1 saved no period with a printed tag, and 2 no first serial and no copy of the log.
// Versions 3 and 4 saved no clear-out day, and none before 7 saved a place's id.
import json
import test_tabs { BrowserTab, css, open_blank_tab, open_tab, role }
import ./batch { Batch }
import ./example { example }
import ./helpers {
  clear_out_day, clear_out_on, first_code, friday, is_stranded, keep_for, lodge, monday, open_tool,
  places_after_going_back, print, print_first_sheet, show_tool,
}
import ./print_log { PrintLog }

with test_tabs

// The example, which every version has saved alike.
const example_layout = `{"alphabet":{"characters":"0123456789ABCDEFGHJKMNPQRSTVWXYZ"},"order":["place","date","serial"],"place_width":1,"dating":{"count":2},"serial_width":2,"check":"luhn"}`
const example_design = `{"resort":"Heron Bay Resort","keep_days":90,"places":[{"name":"Pool","mark":"P","busiest_week":[14,11,16,18,24,38,33],"is_mark_typed":false},{"name":"Front desk","mark":"F","busiest_week":[9,7,8,10,15,19,26],"is_mark_typed":false},{"name":"Restaurant","mark":"R","busiest_week":[5,6,6,8,13,17,12],"is_mark_typed":false},{"name":"Kids' club","mark":"K","busiest_week":[8,9,12,10,11,14,9],"is_mark_typed":false},{"name":"Marina","mark":"M","busiest_week":[2,3,2,4,6,11,8],"is_mark_typed":false},{"name":"Tennis courts","mark":"T","busiest_week":[1,0,2,2,3,6,4],"is_mark_typed":false}],"layout":LAYOUT,"grouping":"by_part","separator":"dash","label":"standard"}`

// Pool's first sheet, on 1 March 2027.
const version_2_log = `{"runs":[{"layout":LAYOUT,"name":"Pool","mark":"P","day":20878,"last":21,"is_given_up":false,"keep_days":90}],"design":DESIGN}`
const version_4_log = `{"runs":[{"layout":LAYOUT,"name":"Pool","mark":"P","day":20878,"last":21,"is_given_up":false,"keep_days":90,"first":1}],"design":DESIGN}`

// A seventh place. It was saved just so, whether Spa had been renamed or replaced.
const version_6_place =
  `{"name":"NAME","mark":"S","busiest_week":[0,0,0,0,0,0,0],"is_mark_typed":false}`

fn filled_in(saved: Str) -> Text {
  saved.replace("DESIGN", example_design).replace("LAYOUT", example_layout)
}

test "version 1's tags take the period of the design that printed last" {
  layout = """
    \{"alphabet":\{"characters":"0123456789"},"order":["place","date","serial"],
    "place_width":1,"dating":"month_and_day","serial_width":2}
    """
  saved = """
    \{"runs":[\{"layout":{layout},"name":"Spa","mark":"7","day":20826,"last":21,"is_given_up":false}],
    "design":{json.encode(lodge)}}
    """
  var log = PrintLog()
  log.record(lodge, Batch { place: 1, day: friday, first: 1, count: 21 }, friday)
  expect PrintLog.from_text(saved) == log
  expect PrintLog.from_text("[]") is none
}

test "tags with no period of their own, as in version 1, are watched too" {
  tab = print_first_sheet()
  stored = tab.stored(:local, "printed") else ""
  earlier = stored.replace(`"is_given_up":false,"keep_days":90`, `"is_given_up":false`)
  expect earlier != stored
  tab.store(:local, "printed", earlier)
  tab.store_file("printed", none)
  tab.reload()
  expect not is_stranded(tab)
  keep_for(tab, "30")
  expect is_stranded(tab)
}

test "a sheet that version 2 printed is on record, and can be printed again" {
  tab = open_blank_tab()
  tab.store(:local, "printed", filled_in(version_2_log))
  tab.visit("/")
  show_tool(tab, "Print tags")
  expect tab.value("First serial") == "22"
  tab.type("First serial", "1")
  expect tab.has_text(css(".alert.warning"), "Serials up to 21 have been sent")
  expect tab.is_enabled("Print again") and first_code(tab) == ["P-P1-01-S"]
}

type Event = print | print_in_earlier_version | crash

// Versions 1 and 2 keep their log only in :local, and a crash can undo any save that's made there.
test "whichever version printed a sheet, and in any order, no crash frees its serials" {
  set_time_limit(120s)
  events = [each(Event.all), each(Event.all), each(Event.all), Event.crash]
  tab = open_tool("Print tags")
  var next = 1, earlier_text: Text? = none
  for event in events {
    match event {
      :print => {
        tab.type("First serial", "{next}")
        print(tab)
        next += 21
      }
      :print_in_earlier_version => {
        var earlier = PrintLog.from_text(tab.stored(:local, "printed") else "") else PrintLog()
        earlier.record(example, Batch { place: 0, day: monday, first: next, count: 21 }, monday)
        earlier_text = json.encode(earlier)
        tab.store(:local, "printed", earlier_text)
        next += 21
      }
      :crash => {
        tab.store(:local, "printed", earlier_text)
        tab.reload()
        show_tool(tab, "Print tags")
        expect tab.value("First serial") == "{next}"
      }
    }
  }
}

test "what version 4 saved opens with Every day, and nothing is lost" {
  tab = open_tab("/")
  tab.store(:local, "design", filled_in(example_design))
  tab.store(:local, "printed", filled_in(version_4_log))
  tab.store_file("printed", filled_in(version_4_log).bytes)
  tab.reload()
  show_tool(tab, "Print tags")
  expect clear_out_day(tab) == ["Every day"] and tab.count(role(:alert)) == 0
  expect tab.value("First serial") == "22"
}

test "with Every day, the page saves just what version 4 did, so a full log still fits" {
  tab = open_tool("Print tags")
  clear_out_on(tab, "Monday")
  clear_out_on(tab, "Every day")
  print(tab)
  expect tab.stored(:local, "design") == filled_in(example_design)
  expect tab.stored(:local, "printed") == filled_in(version_4_log)
}

// Spa's first sheet has been printed, and the seventh place now has this name.
fn open_version_6_save(name: Str) -> BrowserTab {
  design = filled_in(example_design).replace(`}],"layout"`, "},{version_6_place}],\"layout\"")
  log = version_4_log
    .replace(`"name":"Pool","mark":"P"`, `"name":"Spa","mark":"S"`)
    .replace("DESIGN", design.replace("NAME", "Spa"))
  tab = open_blank_tab()
  tab.store(:local, "design", design.replace("NAME", name))
  tab.store(:local, "printed", filled_in(log))
  tab.visit("/")
  tab
}

test "going back keeps both places where version 6's save can't tell them apart" {
  expect places_after_going_back(open_version_6_save("Sauna")) == ["A Sauna", "S Spa"]
}

test "a place that version 6 saved, and that's renamed now, gets its old name back" {
  tab = open_version_6_save("Spa")
  show_tool(tab, "Your resort")
  for name in ["Sp", "Sauna"] { tab.type("Name of place 7", name) }
  tab.reload()
  expect places_after_going_back(tab) == ["S Spa"]
}
