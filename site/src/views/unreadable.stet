import icons { Icon }
import ../printing
import ../workshop

// Says when something that was saved has been lost, until it's next saved.
pub view UnreadableSaves() {
  if workshop.is_unreadable {
    <Loss>
      "Your saved design couldn't be read, so this is the example. Its codes may not be yours."
    </Loss>
  }
  if printing.is_unreadable {
    <Loss>
      "The record of printed tags couldn't be read, so every place's serials start from 1 again. "
      "Check which tags are in use before you print."
    </Loss>
  }
}

view Loss(children: view()) {
  <div class="alert danger" role="alert">
    <Icon name={icons.triangle_alert}/>
    <span>children()</span>
  </div>
}
