import ../helpers { friday, lodge }
import ../scheme { Scheme }

test "a tag is misread only if it's on the shelf, and the desk gets it wrong" {
  log = log_of([spa_batch])
  short = Design { ..lodge, keep_days: 5 }
  last_tag = RecordedTag { code: bare("7-0108-21"), name: "Spa", day: friday, serial: 21 }
  for (today, is_misread) in [(5, false), (6, true), (30, true), (31, false)] {
    desk = Desk(Scheme.accept(short) else panic("refused"), friday + today)
    expect (log.misread_tag(desk, [last_tag.code]) == last_tag) == is_misread
    others = ["7-0108-22", "7-0108-00", "1-0108-21", "7-0109-21", "7-0108"].map(it => bare(it))
    expect log.misread_tag(desk, others) is none
  }
}
