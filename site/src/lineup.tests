import ./cases { usual_scene }

type Word = one | two | three | shouted | other

table text_of(word: Word) -> Name {
  :one     => "Shot 1"
  :two     => "Shot 2"
  :three   => "Shot 3"
  :shouted => "SHOT 2"
  :other   => "007"
}

type Step = add | rename(Word) | move(u8) | remove

test "the list agrees with a plain one of names and shots" (seed: u32, steps: List<(u8, Step)>) {
  var scene = usual_scene(seed, 3)
  var model = List.filled_by(3, i => (Text(scene.shots[i].name), scene.alone(i)))
  for number, (choice, step) in steps {
    index = Int(choice) % model.size
    names = model.map(it => it.0.lower_ascii())
    match step {
      :add => {
        if model.size == 100 { continue }

        add_copy(edit scene, index, "new {number}")
        var free = 1
        while names.has("shot {free}") { free += 1 }
        model.insert(index + 1, ("Shot {free}", model[index].1))
      }
      :rename(word) => {
        is_free = (names.find(text_of(word).lower_ascii()) else index) == index
        expect rename(edit scene, index, text_of(word)) == is_free
        if is_free { model[index].0 = text_of(word) }
      }
      :move(place) => {
        to = Int(place) % model.size
        move(edit scene, index, to)
        for at in index..to { model.swap(at, at + 1) }
        for at in reverse to..index { model.swap(at, at + 1) }
      }
      :remove => {
        remove(edit scene, index)
        if model.size > 1 { _ = model.remove(index) }
      }
    }

    expect List.filled_by(scene.shots.size, i => (Text(scene.shots[i].name), scene.alone(i)))
      == model
  }
}

test "when shots go, the next one that's left is opened, or else the nearest before" {
  (open, kept) = (each(0..4), each(1..16))
  whole = usual_scene(0, 4)
  left = [0, 1, 2, 3].filter(i => (kept >> i) & 1 == 1)
  after = Scene { ..whole, shots: left.map(i => whole.shots[i]) }
  wanted = left.first_where(i => i >= open) else left[left.size - 1]
  expect left[best_choice(after, choices_from(whole, open))] == wanted
  expect best_choice(after.with_ids("other"), choices_from(whole, open)) == 0
}
