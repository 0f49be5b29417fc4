// Controls that several panels share.
import widgets/toasts
import ./entries { Reader }
import ./geometry { Multiple }

const usual_multiples: List<Multiple> = [1, 2, 4, 8, 16]

// Takes effect at Enter, or when the focus leaves it. An entry that can't be read is explained, and
// the field goes back to the value that's in use.
pub view Field<T: Owned + Copy>(
  label: Str,
  name: Str,
  text: Str,
  reader: Reader<T>,
  on.enter: T,
  ...input,
) {
  fn enter(typed: Str) {
    match (reader.read)(typed) {
      some(entry) => on.enter(entry)
      none => toasts.show("{name} can't be “{typed}”. {reader.advice}", kind: :error)
    }
  }

  <label>
    <span>{label}</span>
    <input
      aria-label={name}
      autocomplete="off"
      inputmode="decimal"
      value={text}
      on.change={enter(value)}
      ...
    />
  </label>
}

pub view MultipleOptions() {
  for multiple in usual_multiples { <option value="{multiple}">"{multiple} px"</option> }
}
