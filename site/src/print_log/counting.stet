// How many tags a place already has for a day, which an order then doesn't print.
part of print_log

// Whether this serial is on a tag that counts toward an order.
pub spec fn PrintLog.is_printed(
  self,
  design: Design,
  today: Int,
  place: Place,
  day: Int,
  serial: Int,
) -> Bool {
  // The proofs in print_order.stet only pass this fact along, and run out of time if the prover
  // looks inside it first.
  opaque

  any run in @runs {
    run.counts_toward_order(design, today, place, day) and run.first <= serial <= run.last
  }
}

// How many of the serials from 1 to `last` are printed.
pub spec fn PrintLog.printed_up_to(self, desk: Desk, place: Place, day: Int, last: Int) -> Int {
  if last < 1 { return 0 }
  earlier = @printed_up_to(desk, place, day, last - 1)
  if @is_printed(desk.scheme.design, desk.today, place, day, last) { earlier + 1 } else { earlier }
}

// How many good tags a place has for a day. Runs can overlap, and a serial counts once.
pub fn PrintLog.printed_count(self, desk: Desk, place: Place, day: Int) -> Int {
  claim result == @printed_up_to(desk, place, day, desk.scheme.design.serials_a_day())

  design = desk.scheme.design
  runs = @runs.filter(run => run.counts_toward_order(design, desk.today, place, day))
  last = min(runs.map(run => run.last).max() else 0, design.serials_a_day())
  var count = 0
  for serial in 1..=last {
    invariant count == @printed_up_to(desk, place, day, serial - 1)

    if runs.any(run => run.first <= serial <= run.last) { count += 1 }
  }

  prove every higher in max(last, 0)..=design.serials_a_day() {
    count == @printed_up_to(desk, place, day, higher)
  }

  count
}
