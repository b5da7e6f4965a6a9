import ../desk { Desk }
import ./one_day { OneDay }
import ./segmented { Segmented }
import ./several_days { SeveralDays }

table Way      | title: Str {
  one_day      | "One day"
  several_days | "Several days"
}

pub view Printer(desk: Desk) {
  var way = Way.one_day
  var used: Int? = 0

  live label = desk.scheme.design.label

  <section class="tool">
    <header class="screen-only">
      <hgroup>
        <h2>"Print tags"</h2>
        <p>
          "{@label.per_sheet()} labels of {@label.size_text()} fit on each "
          "{@label.paper.title} sheet. Print at 100%, with no margins."
        </p>
        <p>"Print a place's tags from one browser, since two know nothing of each other's tags."</p>
      </hgroup>
      <Segmented
        label="Way of printing"
        options={Way.all}
        chosen={@way}
        title={way => way.title}
        on.choose={@way = value}
      />
    </header>
    match @way {
      :one_day => <OneDay key={desk.today} desk={desk} used={edit @used}/>
      :several_days => <SeveralDays desk={desk} used={edit @used}/>
    }
  </section>
}
