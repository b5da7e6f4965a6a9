import icons { Icon }
import ../naming { mention }
import ../printing
import ../wording { last_on_shelf_text, list_text }
import ../workshop

// Warns that the design has moved away from tags that are already on the shelf.
pub view StrandedTags() {
  stranded = printing.stranded_tags else return

  <div class="alert warning stranded" role="alert">
    <Icon name={icons.triangle_alert}/>
    <span>
      "Tags that you've printed for {list_text(stranded.names.map(name => mention(name)))} are still in use, and may no "
      "longer read as they were printed."
      {last_on_shelf_text(stranded.last_day)}
    </span>
    if printing.log.design is some(printed)
        and not printing.log.has_stranded_tags(printed, workshop.today) {
      <button class="small" on.click={printing.go_back_to(printed)}>
        "Go back to the printed scheme"
      </button>
    }
    <button class="small" on.click={printing.give_up_stranded_tags()}>"Keep my changes"</button>
  </div>
}
