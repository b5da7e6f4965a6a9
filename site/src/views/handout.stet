import browser
import icons { Icon }
import widgets/toasts
import ../description { describe }
import ../desk { Desk }
import ../printing
import ../workshop

action copy_text(text: Text) {
  skip if running

  if await Clipboard.write(text) {
    toasts.show("Copied.", kind: :success)
  } else {
    toasts.show("This browser wouldn't copy it. Try Download instead.", kind: :error)
  }
}

// The scheme's description, to pin up at the desk or pass to whoever keeps the register.
pub view Handout(desk: Desk) {
  live description = describe(desk.scheme, workshop.sample, printing.older_tags_last_day)

  <article class="tool">
    <header>
      <hgroup><h2>{@description.title}</h2></hgroup>
      <div class="row screen-only">
        <button on.click={copy_text(@description.text())}>
          <Icon name={icons.clipboard_copy}/>"Copy"
        </button>
        <button on.click={Files.download(File([@description.text()], "lost-property-codes.txt"))}>
          <Icon name={icons.download}/>
          "Download"
        </button>
        <button on.click={Window.print()}><Icon name={icons.printer}/>"Print"</button>
      </div>
    </header>
    for section in @description.sections key section.heading {
      <section>
        <h3>{section.heading}</h3>
        <div>
          for at, line in section.lines key at { <p>{line}</p> }
        </div>
      </section>
    }
  </article>
}
