// What the two ways of printing share.
import icons { Icon }
import ../design { Design }
import ../plan { Printout }
import ../printing
import ./sheets { Sheets }

// `on.record` is called for each printout, whether this button or the browser's own command makes
// it. `can_print` is a function, since it has to be asked again once the log has caught up.
pub view PrintButton(can_print: fn() -> Bool, is_reprint: Bool, on.record) {
  fn record() {
    printing.catch_up()
    if can_print() { on.record() }
  }

  task record_any_printout {
    loop {
      await Window.wait_for(["beforeprint"])
      record()
    }
  }

  <button
    class="primary"
    disabled={not can_print()}
    on.click={
      record()
      if can_print() { Window.print() }
    }
  >
    <Icon name={icons.printer}/>
    if is_reprint { "Print again" } else { "Print" }
  </button>
}

// The sheets, or why there are none.
pub view Preview(design: Design, printout: Printout, on.go_on: Int) {
  match printout {
    :sheets(sheets) => <Sheets design={design} sheets={sheets}/>
    :stopped(:nothing_missing) => <p class="alert success" role="status">
      "No tags are missing, so there's nothing to print."
    </p>
    :stopped(:blocked(why)) => <p class="alert danger" role="alert">{why}</p>
    :stopped(:repeats_code(why, go_on_from)) => <p class="alert danger" role="alert">
      <span>{why}</span>
      if go_on_from is some(serial) {
        <button class="small screen-only" on.click={on.go_on(serial)}>
          "Go on from {serial.with_commas()}"
        </button>
      }
    </p>
  }
}
