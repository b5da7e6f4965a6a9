import icons { Icon }
import widgets/tabs
import ../printing
import ../workshop
import ./handout { Handout }
import ./misreadings { Misreadings }
import ./places { Places }
import ./printer { Printer }
import ./tester { Tester }

table Tool    | title: Str {
  misreadings | "Misreadings"
  places      | "Your resort"
  tester      | "Test a code"
  printer     | "Print tags"
  handout     | "Description"
}

var tool = Tool.misreadings

pub view Tools() {
  <div class="tools">
    <tabs.Tabs
      id="tools"
      aria-label="Tools"
      items={Tool.all}
      selected={@tool}
      on.select={@tool = value}
    >
      view label(item) { {item.title} }
    </tabs.Tabs>
    <tabs.Panel id="tools">
      match (@tool, workshop.desk) {
        (:places, _) => <Places/>
        (_, none) => <div class="empty">
          <Icon name={icons.octagon_x}/>
          <p>"A refused scheme can't be used. Mend it above, and this will come back."</p>
        </div>
        (:tester, some(desk)) => <Tester desk={desk}/>
        (:printer, _) if printing.is_loading => <p class="muted">
          "Reading the record of printed tags…"
        </p>
        (:printer, some(desk)) => <Printer desk={desk}/>
        (:handout, some(desk)) => <Handout desk={desk}/>
        (:misreadings, some(desk)) => <Misreadings desk={desk}/>
      }
    </tabs.Panel>
  </div>
}
