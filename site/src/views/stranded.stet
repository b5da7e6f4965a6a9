import icons { Icon }
import ../printing
import ../workshop

// Warns that the design has moved away from tags that are already on the shelf.
pub view StrandedTags() {
  if not printing.has_stranded_tags { return }
  <div class="alert warning stranded" role="alert">
    <Icon name={icons.triangle_alert}/>
    <span>
      "Tags that you've printed are still in use, and may no longer read as they were printed."
    </span>
    if printing.log.design is some(printed)
        and not printing.log.has_stranded_tags(printed, workshop.today) {
      <button class="small" on.click={printing.go_back_to(printed)}>
        "Go back to the printed scheme"
      </button>
    }
    <button class="small" on.click={printing.give_up_stranded_tags()}>"Keep my changes"</button>
  </div>
}
