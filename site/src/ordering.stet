// The order for several days. It lasts while other tools are open, but isn't saved.
import ./batch { Batch }
import ./design { Design }
import ./desk { Desk }
import ./order_form { OrderForm }
import ./printing
import ./workshop

data Printed { design: Design, batches: List<Batch> }

pub var form = OrderForm {}
pub var is_by_place = true

var printed: Printed? = none

// What the order printed, which is kept in case the printer jams or the dialog is canceled.
pub live printed_batches: List<Batch>? = if @printed is some(last)
    and last.design == workshop.design {
  last.batches
} else {
  none
}

// Undoing a change to the design doesn't bring the printed tags back.
task follow_the_design {
  restart on workshop.design

  start_afresh()
}

pub fn start_afresh() { @printed = none }

pub fn change(make_change: pure fn(edit OrderForm)) {
  before = copy @form
  make_change(edit @form)
  if @form != before { start_afresh() }
}

pub fn set_by_place(is_by_place: Bool) { @is_by_place = is_by_place }

pub fn record(desk: Desk, take batches: List<Batch>) {
  printing.record_order(batches)
  @printed = Printed { design: desk.scheme.design, batches }

  // Midnight mustn't move the dates from under these tags.
  @form.dates = @form.shown_dates(desk)
}
