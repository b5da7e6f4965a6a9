// The log of printed tags, which is saved in the browser.
import storage
import ./batch { Batch }
import ./print_log { PrintLog }
import ./workshop

live saved = storage.slot("printed", PrintLog(), from_text: PrintLog.from_text)

pub live log = @saved.value
pub live has_stranded_tags = @log.has_stranded_tags(workshop.design, workshop.today)

pub fn record(batch: Batch) {
  (design, today) = (copy workshop.design, workshop.today)
  @saved.change(it => it.record(design, batch, today))
}

pub fn give_up_stranded_tags() {
  (design, today) = (copy workshop.design, workshop.today)
  @saved.change(it => it.give_up_stranded_tags(design, today))
}
