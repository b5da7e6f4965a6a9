// The log of printed tags, which is saved in the browser.
import browser
import json
import storage
import widgets/toasts
import ./batch { Batch }
import ./design { Design }
import ./print_log { PrintLog }
import ./print_order { with_order }
import ./way_back { go_back }
import ./workshop

live saved = storage.slot("printed", PrintLog(), from_text: PrintLog.from_text)

// A crash can undo a slot's latest saves, but not a file's. So this file has a copy of the log.
const backup_key = "printed"

// Nothing is printed until the copy has been read.
pub var is_loading = true

pub live log = @saved.value
pub live is_unreadable = @saved.is_unreadable
pub live stranded_tags = @log.stranded_tags(workshop.design, workshop.today)
pub live older_tags_last_day = @log.older_tags_last_day(workshop.design, workshop.today)

task recover {
  match await Storage.get_file(backup_key) {
    :found(file) => if PrintLog.from_text((await Files.read_text(file)) else "") is some(backup) {
      if backup != @log { change(it => it.recover(backup)) }
    }
    :missing => {}
    :failed(_) => warn_of_no_backup()
  }

  @is_loading = false
}

fn change(make_change: pure fn(edit PrintLog)) {
  @saved.change(it => make_change(edit it))
  back_up(json.encode(@log))
}

// The browser writes files in the order that it was given them.
action back_up(text: Text) {
  overlap if running

  if not await Storage.set_file(backup_key, File([text], "printed.json")) { warn_of_no_backup() }
}

fn warn_of_no_backup() {
  toasts.show("This browser may forget its latest sheets if it crashes.", kind: :error)
}

// A tab that was frozen may not have heard of another's latest sheet.
pub fn catch_up() { @saved.read_again() }

pub fn record(batch: Batch) {
  (design, today) = (copy workshop.design, workshop.today)
  change(it => it.record(design, batch, today))
}

// The whole order goes in one save, so a crash can't leave part of it on record.
pub fn record_order(batches: List<Batch>) {
  (design, today) = (copy workshop.design, workshop.today)
  change(it => it = with_order(it, design, batches, today))
}

pub fn give_up_stranded_tags() {
  (design, today) = (copy workshop.design, workshop.today)
  change(it => it.give_up_stranded_tags(design, today))
}

pub fn go_back_to(printed: Design) {
  in_use = @log.marks_in_use(printed, workshop.today)

  // The example that stands in for a lost design has nothing of the supervisor's to keep.
  is_lost = workshop.is_unreadable
  workshop.change(it => it = if is_lost { copy printed } else { go_back(it, printed, in_use) })
}
