// What would be printed now, in either way of printing. Each way makes a Plan, which says which
// tags to print, and that's then laid out on sheets.
import ./batch { Batch }
import ./design { Tag }
import ./labels { Label }
import ./sheet { Sheet, fill_sheets }

// Why there's nothing to print. Each Text is what the page says.
pub type Hitch = nothing_missing | blocked(Text) | repeats_code(why: Text, go_on_from: Int?)

pub type Plan = ready(batches: List<Batch>, tags: List<Tag>) | stopped(Hitch)
pub type Printout = sheets(List<Sheet>) | stopped(Hitch)

// This is a step of its own, so that a new number of used labels doesn't work out a large order
// again. Any other hitch is told in place of a bad number.
pub fn Plan.lay_out(self, label: Label, used: Int?, is_by_place: Bool) -> Printout {
  match (self, label.blanks(used)) {
    (:stopped(hitch), _) => :stopped(hitch)
    (_, none) => :stopped(:blocked("Enter from 0 to {label.per_sheet() - 1} labels already used."))
    (:ready(_, tags), some(blanks)) =>
      :sheets(fill_sheets(tags, label.per_sheet(), blanks, is_by_place))
  }
}

pub fn Printout.can_print(self) -> Bool { self is :sheets(_) }
