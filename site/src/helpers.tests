// What several files of tests share.
import json
import test_tabs { BrowserTab, css, open_blank_tab, open_tab, role, wait }
import time { Date, DayNumber }
import ./alphabet { Preset, all_characters }
import ./checksum { Method }
import ./dating { Dating }
import ./design { Design, Place }
import ./desk { Desk }
import ./example { example }
import ./grouping { Grouping, Separator }
import ./layout { Layout, PartOrder, PlaceWidth, SerialWidth }
import ./marks { choose_marks }
import ./scheme { Scheme }

pub fn day(text: Str) -> DayNumber { (Date.parse(text) else panic("not a date")).day_number() }

// A page test begins on this day.
pub const monday = day("2027-03-01")

// The day of a desk from `desk_for`, unless it's given another.
pub const friday = day("2027-01-08")

// Its codes can be worked out at a glance.
pub const plain = Layout {
  alphabet: Preset.digits.alphabet(),
  part_order: [:place, :date, :serial],
  place_width: 1,
  dating: :month_and_day,
  serial_width: 2,
  check: none,
}

pub const lodge = Design {
  resort: "Lodge",
  keep_days: 30,
  places: [
    Place { name: "Pool", mark: "1", busiest_week: [1, 2, 3, 4, 5, 99, 7] },
    Place { name: "Spa", mark: "7", busiest_week: [0, 0, 0, 0, 9, 0, 0] },
  ],
  layout: plain,
  grouping: :by_part,
  separator: :dash,
  label: :standard,
}

pub fn desk_for(design: Design, today: Str = "2027-01-08") -> Desk {
  Desk(Scheme.accept(design) else panic("the design is refused"), day(today))
}

// Any layout, in a form that tests can generate.
pub data Choices {
  preset: Preset,
  toggles: List<u8>,
  turn: u8,
  place_width: PlaceWidth,
  dating: Dating,
  serial_width: SerialWidth,
  check: Method?,
}

const part_orders: List<PartOrder> = [
  [:place, :date, :serial], [:place, :serial, :date], [:date, :place, :serial],
  [:date, :serial, :place], [:serial, :place, :date], [:serial, :date, :place],
]

pub fn Choices.layout(self) -> Layout {
  var alphabet = @preset.alphabet()
  for toggle in @toggles {
    alphabet = alphabet.toggled(all_characters[toggle % 36]) else alphabet
  }

  Layout {
    alphabet,
    part_order: part_orders[@turn % 6],
    place_width: @place_width,
    dating: @dating,
    serial_width: @serial_width,
    check: @check,
  }
}

// A design that's accepted whatever the choices are.
pub fn Choices.design(self, grouping: Grouping, separator: Separator) -> Design {
  var design = Design { ..lodge, layout: @layout(), keep_days: 9, grouping, separator }
  design.places[0].busiest_week = [0; 7]
  choose_marks(edit design)
  design
}

pub fn open_design(design: Design) -> BrowserTab {
  tab = open_blank_tab()
  tab.store(:local, "design", json.encode(design))
  tab.visit("/")
  tab
}

pub fn sample_code(tab: BrowserTab) -> Text { tab.texts(css(".sample .code")).join(",") }

pub fn choose_check(tab: BrowserTab, name: Str) { tab.click(css("input[value={name}]")) }

pub fn choose_serial_width(tab: BrowserTab, width: Int) {
  tab.click(css("[aria-label='Characters for the serial'] button", text: "{width}"))
}

pub fn keep_for(tab: BrowserTab, days: Str) {
  tab.type("Days that items are kept", days)
  tab.press("enter")
}

pub fn clear_out_on(tab: BrowserTab, choice: Str) { tab.type("Clear-out day", choice) }

pub fn clear_out_day(tab: BrowserTab) -> List<Text> { tab.texts(css(".keep option:checked")) }

pub fn open_tool(name: Str) -> BrowserTab {
  tab = open_tab("/")
  show_tool(tab, name)
  tab
}

pub fn show_tool(tab: BrowserTab, name: Str) { tab.click(role(:tab, name)) }

// The Print button would need Chromium, and the page hears the same event from either.
pub fn print(tab: BrowserTab) { tab.fire_event(css("body"), "beforeprint") }

pub fn print_first_sheet() -> BrowserTab {
  tab = open_tool("Print tags")
  print(tab)
  tab
}

pub fn print_for_wednesday() -> BrowserTab {
  tab = open_tool("Print tags")
  clear_out_on(tab, "Wednesday")
  print(tab)
  tab
}

pub fn first_code(tab: BrowserTab) -> List<Text> { tab.texts(css(".label:first-child .code")) }

// What Print tags says is wrong, followed by any button that would mend it.
pub fn problem(tab: BrowserTab) -> List<Text> { tab.texts(css(".tool [role=alert]")) }

// Whether the page warns that printed tags may no longer read as they were printed.
pub fn is_stranded(tab: BrowserTab) -> Bool {
  warnings = tab.count(css(".stranded"))
  expect warnings <= 1
  warnings == 1
}

pub fn reopen_after(tab: BrowserTab, days: Int) -> BrowserTab {
  tab.close()
  wait(24h * days)
  open_tool("Print tags")
}

// The "Keep to" line of each tag that the selector `tags` finds.
pub fn keep_to_lines(tab: BrowserTab, tags: Str) -> List<Text> {
  tab.texts(css("{tags} .details div:last-child span:last-child"))
}

pub fn reading_of(tab: BrowserTab, code: Str) -> List<Text> {
  show_tool(tab, "Test a code")
  tab.type("Code to test", code)
  tab.texts(css(".answer dd"))
}

pub fn reading_warnings(tab: BrowserTab) -> List<Text> { tab.texts(css(".answer .warning")) }

pub fn name_pool(tab: BrowserTab, name: Str) {
  show_tool(tab, "Your resort")
  tab.type("Name of place 1", name)
}

pub fn add_place(tab: BrowserTab, name: Str) {
  show_tool(tab, "Your resort")
  tab.type("New place", name)
  tab.press("enter")
}

pub fn give_marks(tab: BrowserTab, pool: Str, marina: Str) {
  show_tool(tab, "Your resort")
  tab.type("Mark for Pool", pool)
  tab.type("Mark for Marina", marina)
  show_tool(tab, "Print tags")
}

pub fn show_order(tab: BrowserTab) {
  show_tool(tab, "Print tags")
  tab.click("Several days")
}

pub fn open_order() -> BrowserTab {
  tab = open_tab("/")
  show_order(tab)
  tab
}

pub fn totals(tab: BrowserTab) -> Text { tab.texts(css(".totals")).join("") }

// Of the example's places, leaves only this one ticked.
pub fn tick_only(tab: BrowserTab, name: Str) {
  for place in example.places {
    if tab.is_checked(place.name) != (place.name == name) { tab.click(place.name) }
  }
}

pub fn choose_dates(tab: BrowserTab, from: Str, to: Str) {
  tab.type("To", to)
  tab.type("From", from)
}

// The mark and name of each place, from the `first` on.
pub fn places_after_going_back(tab: BrowserTab, first: Int = 7) -> List<Text> {
  tab.click("Go back to the printed scheme")
  expect tab.is_visible("Scheme accepted") and not is_stranded(tab)
  show_tool(tab, "Your resort")
  List.filled_by(tab.count(css("input.name")) - first + 1, at => {
    name = tab.value("Name of place {first + at}")
    "{tab.value("Mark for {name}")} {name}"
  })
}
