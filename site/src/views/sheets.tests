import test_tabs { BoundingBox, css }
import ../design { Design }
import ../example { example }
import ../helpers { open_design, show_tool }
import ../labels { Label }
import ../marks { choose_marks }

with test_tabs

// Where the labels are on the sheets that shops sell, in millimeters. A maker's template gives them
// like this, from the paper's corner, while the page finds them by centering.
table Stock | left: F64 | top: F64 | width: F64 | height: F64 | pitch: F64 | paper_height: F64
    | columns: Int | count: Int {
  luggage  | 4.65 | 6.0   | 99.1  | 57.0 | 101.6  | 297.0 | 2 | 10
  standard | 7.25 | 15.15 | 63.5  | 38.1 | 66.0   | 297.0 | 3 | 21
  small    | 9.7  | 21.5  | 45.7  | 25.4 | 48.3   | 297.0 | 4 | 40
  key_fob  | 4.75 | 10.7  | 38.1  | 21.2 | 40.6   | 297.0 | 5 | 65
  shipping | 3.97 | 12.7  | 101.6 | 50.8 | 106.36 | 279.4 | 2 | 10
  address  | 4.76 | 12.7  | 66.68 | 25.4 | 69.85  | 279.4 | 3 | 30
}

fn is_near(pixels: F64, millimeters: F64) -> Bool {
  (pixels * 25.4 / 96.0 - millimeters).abs() < 0.1
}

test "on paper, every label of every size is where its sheet has it" {
  set_time_limit(120s)
  label = each(Label.all)
  stock = Stock.from_name(label.name) else panic("this label has no row in Stock")
  tab = open_design(Design { ..example, label })
  show_tool(tab, "Print tags")
  tab.type("How many", "{stock.count + 1}")
  tab.set_printing(true)

  boxes = tab.bounding_boxes(css(".label"))
  expect boxes.size == stock.count + 1
  for at, box in boxes {
    (sheet, on_sheet) = (at / stock.count, at % stock.count)
    (row, column) = (on_sheet / stock.columns, on_sheet % stock.columns)
    expect is_near(box.x, stock.left + F64(column) * stock.pitch)
    expect is_near(box.y, F64(sheet) * stock.paper_height + stock.top + F64(row) * stock.height)
    expect is_near(box.width, stock.width) and is_near(box.height, stock.height)
  }
}

test "on paper, the first tag follows the used labels, and the next sheet starts at its top left" {
  tab = open_design(example)
  show_tool(tab, "Print tags")
  tab.type("Labels already used", "4")
  tab.type("How many", "18")
  tab.set_printing(true)

  boxes = tab.bounding_boxes(css(".label"))
  expect is_near(boxes[0].x, 7.25 + 66.0) and is_near(boxes[0].y, 15.15 + 38.1)
  expect is_near(boxes[17].x, 7.25) and is_near(boxes[17].y, 297.0 + 15.15)
}

fn is_inside(inner: BoundingBox, outer: BoundingBox) -> Bool {
  outer.x <= inner.x
    and outer.y <= inner.y
    and inner.x + inner.width <= outer.x + outer.width
    and inner.y + inner.height <= outer.y + outer.height
}

test "the longest code, with long names, stays on its label and clear of the hole" {
  set_time_limit(120s)
  var design = Design { ..example, label: each(Label.all), grouping: :twos, resort: "W".repeat(60) }
  design.places[0].name = "W".repeat(60)
  design.layout.place_width = 2
  design.layout.dating = :count(4)
  design.layout.serial_width = 4
  choose_marks(edit design)
  tab = open_design(design)
  show_tool(tab, "Print tags")
  tab.type("First serial", "1048575")
  tab.type("How many", "1")
  tab.set_printing(true)

  expect tab.texts(css(".label .code")).map(code => code.size) == [16]
  (label, hole) = (tab.bounding_box(css(".label")), tab.bounding_box(css(".label .hole")))
  for box in tab.bounding_boxes(css(".label :is(.resort, .code, .details span)")) {
    expect is_inside(box, label) and not box.overlaps(hole)
  }
}
