// What's typed to add a version or to change one, and whether it can be used.
import ./entries
import ./geometry { Multiple, Raster, Side, round_down }
import ./names { Name, is_same_name, longest_name }
import ./version { Version }

pub data Form { name: Text, width: Text, height: Text, multiple: Multiple }

pub data Mistake { advice: Text }

pub table Preset | label: Str     | width: Side | height: Side {
  hd             | "HD"           | 1920        | 1080
  uhd            | "UHD"          | 3840        | 2160
  scope_2k       | "DCI 2K Scope" | 2048        | 858
  flat_2k        | "DCI 2K Flat"  | 1998        | 1080
  scope_4k       | "DCI 4K Scope" | 4096        | 1716
  flat_4k        | "DCI 4K Flat"  | 3996        | 2160
  square         | "Square"       | 1080        | 1080
  portrait       | "Portrait"     | 1080        | 1350
  vertical       | "Vertical"     | 1080        | 1920
}

pub fn Form.of(version: Version) -> Form {
  Form {
    name: version.name,
    width: "{version.delivery.width}",
    height: "{version.delivery.height}",
    multiple: version.multiple,
  }
}

// The version has changed under the form. Only what's been typed over stays as it is.
pub fn Form.follow(edit self, before: Form, after: Form) {
  if @name == before.name { @name = after.name }
  if @width == before.width { @width = after.width }
  if @height == before.height { @height = after.height }
  if @multiple == before.multiple { @multiple = after.multiple }
}

pub fn Form.preset(self) -> Preset? {
  Preset.all.first_where(it => "{it.width}" == @width and "{it.height}" == @height)
}

// A name that the editor chose herself is left alone.
pub fn Form.take_size(edit self, preset: Preset) {
  if @name.is_blank() or Preset.all.any(it => it.label == @name) { @name = preset.label }
  (@width, @height) = ("{preset.width}", "{preset.height}")
}

// The version with these entries. How it's framed stays as it was.
pub fn Form.applied_to(self, version: Version, all: [Version]) -> Version {
  name = read_free_name(@name, all.filter(it => it.id != version.id))
  delivery = Raster {
    width: read_side("width", @width, @multiple),
    height: read_side("height", @height, @multiple),
  }

  Version { ..version, name, delivery, multiple: @multiple }
}

fn read_free_name(typed: Str, others: [Version]) -> Name {
  name = (entries.name.read)(typed)
    else fail Mistake { advice: "Give it a name of 1 to {longest_name} characters." }
  if others.any(it => is_same_name(it.name, name)) {
    fail Mistake { advice: "There's already a version called {name}." }
  }

  name
}

// A picture and bars that are all multiples can only add up to a side that's one too.
fn read_side(label: Str, typed: Str, multiple: Multiple) -> Side {
  side = (entries.side.read)(typed)
    else fail Mistake { advice: "The {label} can't be “{typed}”. {entries.side.advice}" }
  if side % multiple == 0 { return side }

  below = round_down(side, multiple)
  fail Mistake {
    advice: "A {label} of {side} isn't a multiple of {multiple}. Use {below} or {below + multiple}, or a smaller multiple.",
  }
}
