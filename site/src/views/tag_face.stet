import time { DayNumber }
import ../design { Design, Tag }
import ../labels { Label }
import ../wording { date_text }
import ./code { Code }

// A length on the label, as a percentage of its width. So one drawing serves for any size.
fn share(label: Label, millimeters: F64) -> F64 { millimeters / label.width * 100.0 }

// What's printed on one label. It's as wide as its parent.
pub view TagFace(design: Design, tag: Tag) {
  live label = design.label
  live code = design.shown_code(tag)

  <div class="tag-face" style.aspect-ratio="{@label.width} / {@label.height}">
    <div class="hole"></div>
    <div
      class="writing"
      style.left="{share(@label, @label.text_left())}cqw"
      style.width="{share(@label, @label.text_width())}cqw"
      style.padding-block="{share(@label, @label.margin())}cqw"
      style.font-size="{share(@label, @label.small_font_size())}cqw"
    >
      <div class="resort">
        {if design.resort.is_blank() { "Lost property" } else { design.resort }}
      </div>
      <div class="tag-code" style.font-size="{share(@label, @label.font_size(@code.size))}cqw">
        <Code design={design} text={@code}/>
      </div>
      <div class="details">
        <div>
          <span class="where">{design.places.get(tag.place)?.title() else "No place"}</span>
          <span>"No. {tag.serial}"</span>
        </div>
        <div>
          <span>{date_text(tag.day)}</span>
          if DayNumber.of(design.keep_to(tag.day)) is some(last) {
            <span>"Keep to {date_text(last)}"</span>
          }
        </div>
      </div>
    </div>
  </div>
}
