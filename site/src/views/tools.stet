import widgets/tabs
import ./places { Places }

table Tool | title: Str {
  places   | "Busiest week"
}

var tool = Tool.places

pub view Tools() {
  <div class="tools">
    <tabs.Tabs
      id="tools"
      aria-label="Tools"
      items={Tool.all}
      selected={@tool}
      on.select={@tool = value}
    >
      view label(item) { {item.title} }
    </tabs.Tabs>
    <tabs.Panel id="tools">
      match @tool {
        :places => <Places/>
      }
    </tabs.Panel>
  </div>
}
