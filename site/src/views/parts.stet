import extra/sortable { Move, Sortable }
import ../dating { datings }
import ../layout { PartOrder, Part, PlaceWidth, SerialWidth }
import ../workshop
import ./segmented { Segmented }

const place_widths: List<PlaceWidth> = [1, 2]
const serial_widths: List<SerialWidth> = [1, 2, 3, 4]

// The three parts of a code, to put in order and to size.
pub view Parts() {
  <Sortable
    class="parts"
    items={workshop.design.layout.part_order}
    id={part => part}
    name={part => part.title}
    label="Order of the parts"
    by_handle_only
    on.move={reorder(value)}
  >
    view row(part) {
      <div class="part">
        <div><strong class={part.name}>{part.title}</strong><small>{reach(part)}</small></div>
        <PartSize part={part}/>
      </div>
    }
  </Sortable>
}

view PartSize(part: Part) {
  live layout = workshop.design.layout

  match part {
    :place => <Segmented
      label="Characters for the place"
      options={place_widths}
      chosen={@layout.place_width}
      title={width => "{width}"}
      on.choose={workshop.change_layout(it => it.place_width = value)}
    />
    :date => <select
      aria-label="Date style"
      value={datings.find(@layout.dating) else 0}
      on.change={workshop.change_layout(it => it.dating = datings[value])}
    >
      for at, dating in datings key at { <option value="{at}">{dating.title()}</option> }
    </select>
    :serial => <Segmented
      label="Characters for the serial"
      options={serial_widths}
      chosen={@layout.serial_width}
      title={width => "{width}"}
      on.choose={workshop.change_layout(it => it.serial_width = value)}
    />
  }
}

fn reach(part: Part) -> Text {
  design = workshop.design
  match part {
    :place => "{design.layout.room_in(:place).with_commas()} places"
    :date => "{design.cycle().with_commas()} days"
    :serial => "{design.serials_a_day().with_commas()} a day"
  }
}

fn reorder(move: Move<Part>) {
  workshop.change_layout(layout => {
    var parts: List<Part> = copy layout.part_order
    move.apply(edit parts, part => part)
    layout.part_order = PartOrder.of(parts) else panic("a move lost a part")
  })
}
