import icons { Icon }
import widgets/toasts
import ./views/controls { Controls }
import ./views/findings { Findings }
import ./views/sample { Sample }
import ./views/stranded { StrandedTags }
import ./views/tools { Tools }
import ./views/unreadable { UnreadableSaves }
import ./workshop

view Page() {
  <div class="screen">
    <header class="masthead">
      <Icon name={icons.tag}/>
      <hgroup>
        <h1>"Lost Property Tag Codes"</h1>
        <p>"Design a claim code that survives bad handwriting and a bad line."</p>
      </hgroup>
      <button class="ghost" disabled={not workshop.can_undo} on.click={workshop.undo()}>
        <Icon name={icons.undo_2}/>
        <span>"Undo"</span>
      </button>
      <button class="ghost" disabled={not workshop.can_redo} on.click={workshop.redo()}>
        <Icon name={icons.redo_2}/>
        <span>"Redo"</span>
      </button>
    </header>
    <main class="bench">
      <div class="stage"><Sample/><Findings/><UnreadableSaves/><StrandedTags/></div>
      <Controls/>
      <Tools/>
    </main>
    <toasts.ToastList/>
  </div>
}
