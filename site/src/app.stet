import icons { Icon }
import widgets/toasts
import ./views/controls { Controls }
import ./views/findings { Findings }
import ./views/sample { Sample }
import ./views/stranded { StrandedTags }
import ./views/tools { Tools }

view Page() {
  <div class="screen">
    <header class="masthead">
      <Icon name={icons.tag}/>
      <hgroup>
        <h1>"Lost Property Tag Codes"</h1>
        <p>"Design a claim code that survives bad handwriting and a bad line."</p>
      </hgroup>
    </header>
    <main class="bench">
      <div class="stage"><Sample/><Findings/><StrandedTags/></div>
      <Controls/>
      <Tools/>
    </main>
    <toasts.ToastList/>
  </div>
}
