// A run of tags to print, for one place on one day.
import time { DayNumber }
import ./design { Tag }
import ./desk { Desk, code_reads_back }

pub const largest_batch = 500

pub data Batch { place: Int, day: DayNumber, first: Int, count: Int }

pub type Obstacle =
  | no_such_place
  | day_out_of_use
  | bad_first
  | bad_count
  | too_few_serials(left: Int)

pub spec fn Batch.has(self, tag: Tag) -> Bool {
  tag.place == @place and tag.day == @day and @first <= tag.serial < @first + @count
}

// The tags to print. Each is one that the desk reads back today, and no two are the same.
pub fn Batch.tags(self, desk: Desk, most: Int = largest_batch) -> List<Tag> {
  spec design = desk.scheme.design
  claim succeeds
    == (0 <= @place < design.places.size
      and desk.covers(@day)
      and 1 <= @count <= most
      and 1 <= @first <= design.serials_a_day() - @count + 1)
  claim if succeeds {
    result.size == @count and every at, tag in result {
      tag == Tag { place: @place, day: @day, serial: @first + at }
        and design.code(tag) is some(code)
        and desk.read(code) == :item(tag)
    }
  }

  serials = desk.scheme.design.serials_a_day()
  if not (0 <= @place < desk.scheme.design.places.size) { fail Obstacle.no_such_place }
  if not desk.covers(@day) { fail Obstacle.day_out_of_use }
  if not (1 <= @count <= most) { fail Obstacle.bad_count }
  if @first < 1 { fail Obstacle.bad_first }
  if @first > serials - @count + 1 { fail Obstacle.too_few_serials(max(serials - @first + 1, 0)) }

  tags = List.filled_by(@count, at => Tag { place: @place, day: @day, serial: @first + at })
  prove every tag in tags {
    design.code(tag) is some(code) and desk.read(code) == :item(tag)
  } by {
    code_reads_back(desk, tag)
  }

  tags
}
