// The scheme in words, with enough detail for someone else to make and check its codes.
import ./checksum { Checksum }
import ./design { Design, Tag }
import ./grouping { bare }
import ./layout { Layout, Part }
import ./load { peak }
import ./mistakes { Mistake }
import ./naming { mention }
import ./phone { say_aloud }
import ./scheme { Scheme }
import ./wording { date_text, older_tags_text, tag_text }

pub data Section { heading: Text, lines: List<Text> }
pub data Description { title: Text, sections: List<Section> }

// `example` has to be a tag that the scheme has a code for.
pub fn describe(scheme: Scheme, example: Tag, older_tags_last_day: Int?) -> Description {
  design = scheme.design
  code = design.code(example) else panic("the example has no code")
  resort = if design.resort.is_blank() { "" } else { " at {mention(design.resort)}" }

  var sections: List<Section> = [overview(design, example, code), alphabet_section(design.layout)]
  for part in design.layout.part_order { sections.push(part_section(design, part, example)) }
  if design.layout.checksum() is some(checksum) {
    sections.push(check_section(design.layout, checksum, bare(code)))
  }

  sections.push(promises(design, older_tags_last_day))
  Description { title: "Lost property codes{resort}", sections }
}

pub fn Description.text(self) -> Text {
  body = @sections.map(section => "{section.heading}\n  {section.lines.join("\n  ")}\n")
  "{@title}\n\n{body.join("\n")}"
}

fn overview(design: Design, example: Tag, code: Str) -> Section {
  Section {
    heading: "The code",
    lines: [
      "A code has {design.layout.length()} characters, not counting separators.",
      "For example, {code} is {tag_text(design, example)}.",
      "On the phone, that's “{say_aloud(design, bare(code))}”.",
      "Tags are {design.label.size_text()}, {design.label.per_sheet()} to a sheet of {design.label.paper.title}.",
    ],
  }
}

fn alphabet_section(layout: Layout) -> Section {
  (characters, size) = (layout.alphabet.characters, layout.alphabet.size())
  Section {
    heading: "Alphabet",
    lines: [
      characters,
      "In that order, these have the values 0 to {size - 1}, and are the digits of base {size}.",
    ],
  }
}

fn positions(start: Int, width: Int) -> Text {
  if width == 1 { "character {start + 1}" } else { "characters {start + 1} to {start + width}" }
}

fn part_section(design: Design, part: Part, example: Tag) -> Section {
  layout = design.layout
  lines: List<Text> = match part {
    :place => [design.places.map(place => "{place.mark} is {mention(place.name)}").join(", ") + "."]
    :date => [
      date_rule(design),
      "For {date_text(example.day)}, that number is {design.stamp(example.day)}.",
    ]
    :serial => [
      "Each place numbers its items from 1 each day, up to {design.serials_a_day().with_commas()}, in base {layout.alphabet.size()}.",
    ]
  }

  Section { heading: "{part.title}: {positions(layout.start(part), layout.width(part))}", lines }
}

fn date_rule(design: Design) -> Text {
  alphabet = design.layout.alphabet
  ten = alphabet.characters[..10]
  decimal = if ten == "0123456789" { "in decimal" } else { "in decimal, with {ten} for 0 to 9" }
  match design.layout.dating {
    :count(_) => "Count the days since 1 Jan 2000, divide by {design.cycle().with_commas()}, and write the remainder in base {alphabet.size()}."
    :day_of_month => "Write the day of the month, {decimal}."
    :day_of_year => "Write the day of the year, from 1 to 366, {decimal}."
    :month_and_day => "Write the month times 100, plus the day, {decimal}."
  }
}

fn check_section(layout: Layout, checksum: Checksum, code: [u8]) -> Section {
  word = layout.alphabet.values_of(code) else panic("a code is in its alphabet")
  scores = checksum.scores(word)
  Section {
    heading: "Check: {positions(layout.payload_length(), 1)}",
    lines: [
      "{checksum.method.title}. {scoring_rule(checksum)}",
      "The check character makes the total a multiple of {checksum.radix}.",
      "In the example, {scores.map(score => "{score}").join(" + ")} = {scores.sum()}.",
    ],
  }
}

fn scoring_rule(checksum: Checksum) -> Text {
  alternate = "but starting just left of the check, and going left, take every second one"
  remainder = "and keep the remainder after dividing by {checksum.radix}"
  match checksum.method {
    :sum => "Add up the characters' values."
    :barcode => "Add up the values, {alternate} times 3, {remainder}."
    :luhn =>
      "Add up the values, {alternate} times 2, and add that result's base {checksum.radix} digits."
    :weighted =>
      "Multiply the values by 1, 2, 3 and so on from the right, {remainder}. Add those up."
  }
}

fn promises(design: Design, older_tags_last_day: Int?) -> Section {
  worst = peak(design) else panic("a scheme has a place")
  left_out: List<Text> = if older_tags_last_day is some(last) {
    [older_tags_text(last)]
  } else {
    []
  }

  Section {
    heading: "What to count on",
    lines: keeping_rules(design)
      + [
        "The busiest day, {worst.weekday.title} at {mention(design.places[worst.place].name)}, uses {worst.count.with_commas()} of its {design.serials_a_day().with_commas()} codes.",
        promise("One wrong character", Mistake.slip.is_always_caught(design.layout)),
        promise("A swap of two neighbors", Mistake.swap.is_always_caught(design.layout)),
        promise("A dropped or extra character", Mistake.length.is_always_caught(design.layout)),
      ]
      + left_out,
  }
}

fn keeping_rules(design: Design) -> List<Text> {
  (days, cycle) = (design.keep_days.with_noun("day", "days"), design.cycle().with_commas())
  weekday = design.clear_out else return [
    "Items are kept for {days} after they're found, and no code comes round in under {cycle}.",
  ]

  [
    "The clear-out day is {weekday.title}. Count {days} from the date that an item is found. It's kept through the first {weekday.title} on or after that day, and is gone the next.",
    "So items are kept for up to {design.period().longest().with_commas()} days, and no code comes round in under {cycle}.",
  ]
}

fn promise(mistake: Str, is_always_caught: Bool) -> Text {
  if is_always_caught { "{mistake} is always caught." } else { "{mistake} may go unnoticed." }
}
