// A row of buttons, of which the chosen one is pressed.
pub view Segmented<T: Equal + Owned + Copy>(
  label: Str,
  options: [T],
  chosen: T?,
  title: fn(T) -> Text,
  on.choose: T,
) {
  <div class="segmented" role="group" aria-label={label}>
    for at, option in options key at {
      <button type="button" aria-pressed={chosen == option} on.click={on.choose(option)}>
        {title(option)}
      </button>
    }
  </div>
}
