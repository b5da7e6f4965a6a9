// The log of printed tags, which is saved in the browser.
import storage
import ./batch { Batch }
import ./design { Design }
import ./print_log { PrintLog }
import ./way_back { go_back }
import ./workshop

live saved = storage.slot("printed", PrintLog(), from_text: PrintLog.from_text)

pub live log = @saved.value
pub live is_unreadable = @saved.is_unreadable
pub live has_stranded_tags = @log.has_stranded_tags(workshop.design, workshop.today)

pub fn record(batch: Batch) {
  (design, today) = (copy workshop.design, workshop.today)
  @saved.change(it => it.record(design, batch, today))
}

pub fn give_up_stranded_tags() {
  (design, today) = (copy workshop.design, workshop.today)
  @saved.change(it => it.give_up_stranded_tags(design, today))
}

pub fn go_back_to(printed: Design) {
  in_use = @log.marks_in_use(printed, workshop.today)

  // The example that stands in for a lost design has nothing of the supervisor's to keep.
  is_lost = workshop.is_unreadable
  workshop.change(it => it = if is_lost { copy printed } else { go_back(it, printed, in_use) })
}
