// A field for a whole number. Anything else is sent as none, so no earlier number stands in for it.
pub view NumberField(number: Int?, on.enter: Int?, ...input) {
  var entry = number

  task follow_the_number {
    restart on number

    @entry = number
  }

  <input inputmode="numeric" value={edit @entry} on.input={on.enter(@entry)} .../>
}
