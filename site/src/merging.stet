// "Add its shots", which puts another scene's shots at the end of this one.
import unicode
import ./scene { Clip, most_shots }
import ./version { Name, longest_name }

fn numbered(name: Name, number: Int) -> Name {
  suffix = " ({number})"
  "{name.first_chars(longest_name - suffix.size)}{suffix}"
}

// The name that a shot gets when it comes after these.
fn name_after(clips: [Clip], wanted: Name) -> Name {
  taken = Set.of(clips.map(it => unicode.name_key(it.name)))
  if not taken.has(unicode.name_key(wanted)) { return wanted }

  // A long name can be one of its own numbered forms, so the other 99 can have every number to 100.
  for number in 2..=most_shots + 1 {
    name = numbered(wanted, number)
    if not taken.has(unicode.name_key(name)) { return name }
  }

  panic("a scene with room for a shot has a number that's free")
}
