import icons { Icon }
import ../grouping { bare }
import ../layout { Part }
import ../wording { date_text }
import ../workshop
import ./tag_face { TagFace }

// The sample tag, with a key to its parts.
pub view Sample() {
  live design = workshop.design

  <figure class="sample" aria-label="Sample tag">
    <div class="mat">
      // Smaller labels are drawn smaller, though not to scale.
      <div class="tag" style.width="{58.0 + @design.label.width * 0.3}%">
        <svg class="string" viewBox="0 0 100 100" aria-hidden="true">
          <path d="M100 100C80 70 70 92 52 70S40 20 0 0M100 100C72 104 66 84 52 70"/>
        </svg>
        <div class="stock"><TagFace design={@design} tag={workshop.sample}/></div>
        if workshop.desk is none { <div class="stamp">"Refused"</div> }
      </div>
      <button class="small shuffle" on.click={workshop.shuffle_sample()}>
        <Icon name={icons.shuffle}/>
        "Another tag"
      </button>
    </div>
    if @design.code(workshop.sample) is some(code) { <Key code={bare(code)}/> }
  </figure>
}

view Key(code: [u8]) {
  live layout = workshop.design.layout

  <dl class="key">
    for part in @layout.part_order key part {
      start = @layout.start(part)
      <div class={part.name}>
        <dt>{code[start..start + @layout.width(part)].utf8_lossy()}</dt>
        <dd>{meaning(part)}</dd>
      </div>
    }

    if @layout.check is not none {
      <div class="check"><dt>{code[code.size - 1..].utf8_lossy()}</dt><dd>"Check"</dd></div>
    }
  </dl>
}

fn meaning(part: Part) -> Text {
  match part {
    :place => workshop.design.places.get(workshop.sample.place)?.title() else ""
    :date => date_text(workshop.sample.day)
    :serial => "Item {workshop.sample.serial}"
  }
}
