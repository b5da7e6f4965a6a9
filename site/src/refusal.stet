// What to tell the supervisor about a refused design, and the smallest change that would mend it.
import ./design { Design, Place }
import ./layout { Layout, SerialWidth }
import ./dating { CountWidth }
import ./load { peak }
import ./marks
import ./naming { mention }
import ./scheme { Problem, problems }

pub type Remedy =
  | count_days(CountWidth)
  | lengthen_serial(SerialWidth)
  | lengthen_place
  | choose_marks
  | add_place

// `advice` is given where there's no remedy.
pub data Refusal { reason: Text, remedy: Remedy?, advice: Text = "Try a larger alphabet." }

// Problems that have the same remedy are told once, and so is each name that's shared.
pub fn refusals(design: Design) -> List<Refusal> {
  var told = List<Refusal>(), shared_names = Set<Text>()
  for problem in problems(design) {
    if problem is :shared_name(_, _) {
      _ = shared_names.add(reason_for(design, problem))
      continue
    }

    remedy = remedy_for(design, problem)
    if told.any(earlier => earlier.remedy == remedy) { continue }
    told.push(Refusal { reason: reason_for(design, problem), remedy })
  }

  for reason in shared_names {
    told.push(Refusal { reason, remedy: none, advice: "Rename one under Your resort." })
  }

  told
}

fn reason_for(design: Design, problem: Problem) -> Text {
  match problem {
    :no_places => "There are no places to find things in."
    :repeats_too_soon => "A code can come round after {design.cycle().with_commas()} days, while its first item is still kept."
    :runs_out(_) => shortage(design)
    :bad_mark(_) | :shared_mark(_, _) if has_too_many_places(design) =>
      "There are {design.places.size} places, and only {design.layout.room_in(:place)} marks."
    :bad_mark(at) => {
      length = design.layout.place_width.with_noun("character", "characters")
      "{mention(design.places[at].name)} needs a mark of {length} from the alphabet."
    }
    :shared_mark(first, second) => "{mention(design.places[first].name)} and {mention(design.places[second].name)} have the same mark."
    :shared_name(first, _) if design.places[first].name.is_blank() =>
      "More than one place has no name."
    :shared_name(first, _) => "More than one place is named “{mention(design.places[first].name)}”."
  }
}

fn shortage(design: Design) -> Text {
  worst = peak(design) else panic("only a place can run out")
  codeless = (worst.count - design.serials_a_day()).with_noun("item", "items")
  "{mention(design.places[worst.place].name)} would have no code for {codeless} on {worst.weekday.title}."
}

fn has_too_many_places(design: Design) -> Bool {
  design.places.size > design.layout.room_in(:place)
}

fn remedy_for(design: Design, problem: Problem) -> Remedy? {
  layout = design.layout
  match problem {
    :no_places => :add_place
    :shared_name(_, _) => none
    :repeats_too_soon => {
      widths: List<CountWidth> = [1, 2, 3, 4]
      :count_days(try widths.first_where(width => {
        Layout { ..layout, dating: :count(width) }.room_in(:date) > design.period().longest()
      }))
    }
    :runs_out(_) => {
      most = (try peak(design)).count
      widths: List<SerialWidth> = [1, 2, 3, 4]
      :lengthen_serial(try widths.first_where(serial_width => {
        Layout { ..layout, serial_width }.room_in(:serial) > most
      }))
    }
    :bad_mark(_) | :shared_mark(_, _) if not has_too_many_places(design) => :choose_marks
    :bad_mark(_) | :shared_mark(_, _) => if layout.place_width == 1 {
      :lengthen_place
    } else {
      none
    }
  }
}

pub fn Remedy.title(self) -> Text {
  match self {
    :count_days(width) => "Count days in {width.with_noun("character", "characters")}"
    :lengthen_serial(width) => "Give the serial {width} characters"
    :lengthen_place => "Give the place 2 characters"
    :choose_marks => "Choose marks for me"
    :add_place => "Start with the front desk"
  }
}

// `tagged` has the places whose own tags on the shelf show their mark, and `new_id` is for a place
// that's added.
pub fn Remedy.apply(self, edit design: Design, tagged: [Place], new_id: Str) {
  match self {
    :count_days(width) => design.layout.dating = :count(width)
    :lengthen_serial(width) => design.layout.serial_width = width
    :lengthen_place => {
      design.layout.place_width = 2
      marks.choose_marks(edit design)
    }
    :choose_marks => marks.mend_marks(edit design, tagged)
    :add_place => marks.add_place(edit design, "Front desk", new_id)
  }
}
