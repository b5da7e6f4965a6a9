import ../design { Design }
import ../sheet { Sheet }
import ./tag_face { TagFace }

// Tags laid out on sheets of labels. On paper each sheet is its true size.
pub view Sheets(design: Design, sheets: [Sheet]) {
  live label = design.label
  live paper = @label.paper

  <div class="sheets">
    for number, sheet in sheets key number {
      <div
        class="sheet {@paper.name}"
        role="group"
        aria-label="Sheet {number + 1}"
        style.width="{@paper.width}mm"
        style.aspect-ratio="{@paper.width} / {@paper.height}"
        style.grid-template-columns="repeat({@label.columns}, {@label.width / @paper.width * 100.0}%)"
        style.grid-template-rows="repeat({@label.rows}, {@label.height / @paper.height * 100.0}%)"
        style.column-gap="{@label.gap / @paper.width * 100.0}%"
      >
        for _ in 0..sheet.blanks { <div class="used"></div> }
        for at, tag in sheet.tags key at {
          <div class="label"><TagFace design={design} tag={tag}/></div>
        }
      </div>
    }
  </div>
}
