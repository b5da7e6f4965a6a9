// The changes that the generated tests make between prints, to a design with Pool and Spa. A new
// setting goes here. Each test draws them all, and one that has to skip a kind says why.
import ./alphabet { Preset }
import ./checksum { Method }
import ./design { Design }
import ./helpers { lodge }
import ./layout { PartOrder }
import ./period { KeepDays, Weekday }

pub table PoolName | text: Str {
  original         | "Pool"
  respelled        | " POOL"
  other            | "Lido"
}

pub type Change =
  | none_at_all
  | wait(u8)
  | keep(u8)
  | clear_out(Weekday?)
  | period(u8, Weekday?)
  | check(Method?)
  | swap_parts
  | use_letters
  | swap_marks
  | rename(PoolName)

// A period is 1 to 9 days and a wait 0 to 5, so that tags leave the shelf within a few changes.
// They're drawn as bytes, since a `where` on these types made the tests miss rare clashes.
fn days_kept(drawn: u8) -> Int { (Int(drawn) - 1).floor_mod(9) + 1 }

pub fn Change.days_waited(self) -> Int {
  if self is :wait(drawn) { Int(drawn) % 6 } else { 0 }
}

// The design is still accepted afterward.
pub fn Change.apply(self, edit design: Design, edit today: Int) {
  match self {
    :none_at_all => {}
    :wait(_) => today += @days_waited()
    :keep(days) => design.keep_days = days_kept(days)
    :clear_out(weekday) => design.clear_out = weekday
    :period(days, weekday) => (design.keep_days, design.clear_out) = (days_kept(days), weekday)
    :check(method) => design.layout.check = method
    :swap_parts => design.layout.part_order =
      PartOrder.of(design.layout.part_order.reversed()) else panic("lost")
    :use_letters => design.layout.alphabet = Preset.crockford.alphabet()
    :swap_marks => {
      mark = copy design.places[0].mark
      design.places[0].mark = replace(edit design.places[1].mark, mark)
    }
    :rename(name) => design.places[0].name = name.text
  }

  // A cramped design has room for only three days and a clear-out day.
  most_days = design.cycle() - if design.clear_out is none { 1 } else { 7 }
  design.keep_days = (design.keep_days - 1) % most_days + 1
}

// It has ten dates and nine serials, so its codes often meet.
pub fn cramped(keep_days: KeepDays) -> Design {
  var design = Design { ..lodge, keep_days }
  design.layout.dating = :count(1)
  design.layout.serial_width = 1
  design.places[0].busiest_week = [0; 7]
  design
}
