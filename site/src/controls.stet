// Controls that several panels share.
import widgets/toasts
import ./entries { Reader }
import ./geometry { Multiple }

const usual_multiples: List<Multiple> = [1, 2, 4, 8, 16]

// Takes effect at Enter, or when the focus leaves it. An entry that can't be read is explained, and
// the field goes back to the value that's in use.
pub view Field<T: Owned + Copy>(
  label: Str,
  name: Str,
  text: Str,
  reader: Reader<T>,
  on.enter: T,
  ...input,
) {
  fn enter(typed: Str) {
    match (reader.read)(typed) {
      some(entry) => on.enter(entry)
      none => toasts.show("{name} can't be “{typed}”. {reader.advice}", kind: :error)
    }
  }

  <label>
    <span>{label}</span>
    <input
      aria-label={name}
      autocomplete="off"
      inputmode="decimal"
      value={text}
      on.change={enter(value)}
      on.keydown={if value != text and (event.ctrl or event.meta) { event.stop_propagation() }}
      ...
    />
  </label>
}

// A link can bring a multiple that isn't one of the usual ones, and the list still has to show it.
pub view MultipleOptions(in_use: Multiple) {
  choices = (usual_multiples.filter(it => it != in_use) + [in_use]).sorted()

  for multiple in choices { <option value="{multiple}">"{multiple} px"</option> }
}
