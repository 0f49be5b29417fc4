// The names of shots and versions, and when two of them are the same name.
import unicode

pub const longest_name = 24

pub type Name = Text where 1 <= it.char_count() <= longest_name

// Names that differ only in case, or in how an accented letter was typed, have the same key.
fn key_of(name: Str) -> Text { unicode.name_key(name) }

pub fn is_same_name(one: Str, other: Str) -> Bool { key_of(one) == key_of(other) }

// For trying many names against a list, without working out its keys each time.
pub type NameSet { keys: Set<Text> }

pub fn NameSet.of(names: [Name]) -> NameSet {
  claim every name: Text {
    result.has(name) == any held in names { is_same_name(held, name) }
  }

  NameSet { keys: Set.of(names.map(it => key_of(it))) }
}

pub fn NameSet.has(self, name: Str) -> Bool { @keys.has(key_of(name)) }

test "capitals make no difference to a name, but accents do" {
  (other, is_same) = each(("ÉTÉ", true), ("e\u{301}te\u{301}", true), ("Ete", false))
  expect is_same_name("Été", other) == is_same and NameSet.of(["A", "Été"]).has(other) == is_same
}
