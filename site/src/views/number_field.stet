import unicode

// A `read` fails with this if the number is well written, but can't be used.
pub data Objection { reason: Text }

// A field that's saved at Enter or as she leaves it, and sends none if it's blank. It goes back to
// what's saved if `read` refuses the entry, so it never shows a number that doesn't count.
pub view NumberField<T: Owned + Copy>(
  label: Str,
  saved: Str,
  read: fn(Str) -> T? fails Objection,
  advice: Str,
  on.enter: T?,
  ...input,
) {
  var refusal: Text? = none

  fn refuse(text: Str, reason: Str) { @refusal = "“{text}” wasn't saved. {reason}" }

  fn enter(text: Str) {
    number = read(text) catch objection {
      refuse(text, objection.reason)
      return
    }

    if number is none and not unicode.trim(text).is_empty() {
      refuse(text, advice)
    } else {
      @refusal = none
      on.enter(number)
    }
  }

  <label>
    {label}
    <input
      inputmode="decimal"
      value={saved}
      on.focus={@refusal = none}
      on.change={enter(value)}
      ...
    />
  </label>
  if @refusal is some(words) { <p class="refusal danger" role="alert">{words}</p> }
}
