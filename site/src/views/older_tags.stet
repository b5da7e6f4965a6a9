import ../printing
import ../wording { older_tags_text }

// This goes beside every promise that a mistake is always caught.
pub view OlderTags() {
  last_day = printing.older_tags_last_day else return

  <p class="older-tags warning">{older_tags_text(last_day)}</p>
}
