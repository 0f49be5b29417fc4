fn name_among(names: [Name], wanted: Name) -> Name {
  name_after(names.map(name => Clip { ..scene.sample.clips[0], name }), wanted)
}

test "a name is kept if it's free, and otherwise gets the smallest free number from 2" {
  expect name_among(["Shot 1"], "Shot 2") == "Shot 2"
  expect name_among(["Shot 1"], "SHOT 1") == "SHOT 1 (2)"
  expect name_among(["Été", "ÉTÉ (2)", "Été (4)"], "été") == "été (3)"
  expect name_among(["A", "A (2)"], "A (2)") == "A (2) (2)"
}

test "a name is cut by characters, and only as far as its number needs" {
  letter = each("a", "é", "🎬")
  name = letter.repeat(each(20, 21, 24))
  expect name_among([name], name) == "{letter.repeat(20)} (2)"

  to_nine: List<Name> = List.filled_by(8, i => "{letter.repeat(20)} ({i + 2})")
  expect name_among(to_nine + [name], name) == "{letter.repeat(19)} (10)"
}

test "the hundredth shot has a name even when the others have every number up to 100" {
  names = List.filled_by(99, i => numbered("Kitchen wide, take three", i + 2))
  expect name_among(names, "Kitchen wide, take t (2)") == "Kitchen wide, take (101)"
}
