import unicode

// A field that's saved at Enter or as she leaves it, and sends none if it's blank. It goes back to
// what's saved if `read` refuses the entry, so it never shows a number that doesn't count.
pub view NumberField<T: Owned + Copy>(
  label: Str,
  saved: Str,
  read: fn(Str) -> T?,
  advice: Str,
  on.enter: T?,
  ...input,
) {
  var refused: Text? = none

  fn enter(text: Str) {
    number = read(text)
    if number is none and not unicode.trim(text).is_empty() {
      @refused = text
    } else {
      @refused = none
      on.enter(number)
    }
  }

  <label>
    {label}
    <input
      inputmode="decimal"
      value={saved}
      on.focus={@refused = none}
      on.change={enter(value)}
      ...
    />
  </label>
  if @refused is some(text) {
    <p class="refusal danger" role="alert">"“{text}” wasn't saved. {advice}"</p>
  }
}
