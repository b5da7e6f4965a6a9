// Fields that send none for anything they can't read, so that no earlier entry stands in for it.
import time { Date }

pub view NumberField(number: Int?, on.enter: Int?, ...input) {
  var entry = number

  task follow_the_number {
    restart on number

    @entry = number
  }

  <input inputmode="numeric" value={edit @entry} on.input={on.enter(@entry)} .../>
}

pub view DateField(date: Date?, on.enter: Date?) {
  var entry = date

  task follow_the_date {
    restart on date

    @entry = date
  }

  <input type="date" value={edit @entry} on.input={on.enter(@entry)}/>
}
