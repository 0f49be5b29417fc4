import ./bars { Layout }
import ./cases { usual_scene }
import ./geometry { Raster, Rect }
import ./lone_shot { LoneShot }
import ./placing
import ./protection { Margins }
import ./scaling { Factor, Stretch }
import ./version { Picture, Version }

fn name_among(names: [Name], wanted: Name) -> Name {
  name_after(names.map(name => SceneShot { ..scene.sample.shots[0], name }), wanted)
}

test "a name is kept if it's free, and otherwise gets the smallest free number from 2" {
  expect name_among(["Shot 1"], "Shot 2") == "Shot 2"
  expect name_among(["Shot 1"], "SHOT 1") == "SHOT 1 (2)"
  expect name_among(["Été", "ÉTÉ (2)", "Été (4)"], "été") == "été (3)"
  expect name_among(["A", "A (2)"], "A (2)") == "A (2) (2)"
}

test "a name is cut by characters, and only as far as its number needs" {
  letter = each("a", "é", "🎬")
  name = letter.repeat(each(20, 21, 24))
  expect name_among([name], name) == "{letter.repeat(20)} (2)"

  to_nine: List<Name> = List.filled_by(8, i => "{letter.repeat(20)} ({i + 2})")
  expect name_among(to_nine + [name], name) == "{letter.repeat(19)} (10)"
}

test "the hundredth shot has a name even when the others have every number up to 100" {
  names = List.filled_by(99, i => numbered("Kitchen wide, take three", i + 2))
  expect name_among(names, "Kitchen wide, take t (2)") == "Kitchen wide, take (101)"
}

fn sample_with(make_change: fn(edit LoneShot)) -> Scene {
  var changed = lone_shot.sample
  make_change(edit changed)
  Scene.of(changed)
}

fn merged(take ours: Scene, other: Scene) -> Scene {
  add_shots(edit ours, other, "added ")
  ours
}

// All that an added shot has to keep, for one of its versions.
data Outcome {
  frame: Rect,
  crop: Rect,
  layout: Layout,
  scaling: (Factor, Factor, Stretch),
  flags: (Margins?, Bool, Bool),
}

fn outcome(plan: Plan) -> Outcome {
  Outcome {
    frame: plan.shot.frame(),
    crop: plan.crop,
    layout: plan.layout,
    scaling: (plan.scale_across(), plan.scale_down(), plan.stretch),
    flags: (plan.cut(), plan.misses_region(), plan.is_enlarged()),
  }
}

fn outcomes_of(scene: Scene, index: Size) -> List<Outcome> {
  scene.alone(index).plans().map(outcome)
}

test "the shots are named in order, so one can take the name that the next had" {
  names: List<Name> = ["Shot 1", "Shot 1 (2)", "B", "b"]
  other = Scene {
    ..scene.sample,
    shots: names.map(name => SceneShot { ..scene.sample.shots[0], id: name, name }),
  }

  expect merged(scene.sample, other).shots.map(it => it.name)
    == ["Shot 1", "Shot 1 (2)", "Shot 1 (2) (2)", "B", "b (2)"]
}

test "shots are added up to a hundred, and past that none is" {
  size = each(1, 50, 99)
  ours = usual_scene(3, size)
  expect merged(ours, usual_scene(3, 100 - size)).shots.size == 100
  expect merged(ours, usual_scene(3, 101 - size)) fails :too_many(101)
}

test "another ratio is refused, unless it comes to the same figures" {
  expect merged(scene.sample, sample_with(it => it.shot.frame_aspect = Aspect {
    across: 2,
    down: 1,
  })) fails :needs_ratio(Aspect { across: 2, down: 1 })

  other = sample_with(it => it.shot.frame_aspect = Aspect { across: 239, down: 100 })
  expect outcomes_of(merged(scene.sample, other), 1) == outcomes_of(other, 0)
}

test "a ratio is refused if it would change just the frame, or just a picture" {
  var opened_up = LoneShot { ..copy lone_shot.sample, versions: [version.vertical] }
  ours = Scene.of(opened_up)
  opened_up.shot.frame_aspect = Aspect { across: 2, down: 1 }
  expect merged(ours, Scene.of(opened_up)) fails :needs_ratio(_)

  // Both frames are 432 × 240, but Widescreen's picture is 804 high in one and 800 in the other.
  other = sample_with(it => {
    it.set_recorded(Raster { width: 480, height: 320 })
    it.shot.frame_aspect = Aspect { across: 2400, down: 1000 }
  })

  shot = other.alone(0).shot
  expect Shot { ..shot, frame_aspect: aspect.scope }.frame() == shot.frame()
  expect merged(scene.sample, other) fails :needs_ratio(_)
}

test "a version that she lacks, or whose figures would change, is refused" {
  larger = Raster { width: 1600, height: 1600 }
  ours = each(
    sample_with(it => it.remove(1)),
    sample_with(it => it.versions[1].delivery = larger),
    sample_with(it => it.versions[1].picture = :wide),
    sample_with(it => it.versions[1] = Version {
      ..version.square,
      name: "Feed",
      delivery: larger,
    }),
    // Its figures would be under Feed, and the Square that she'd deliver would have others.
    sample_with(it => {
      it.versions[1].delivery = larger
      it.put(Version { ..version.square, id: 3, name: "Feed" })
    }),
  )
  expect merged(ours, scene.sample) fails :needs_version(SharedVersion { name: "Square", .. })
}

test "a multiple or a picture's shape only matters if it changes a figure" {
  ours =
    sample_with(it => it.versions[1] = Version { ..version.square, multiple: 8, picture: :square })
  expect outcomes_of(merged(ours, scene.sample), 1) == outcomes_of(scene.sample, 0)
  expect merged(sample_with(it => it.versions[0].multiple = 8), scene.sample) fails :needs_version(
    SharedVersion { name: "Widescreen", .. }
  )
}

test "two versions of one size keep their own framings, and can't share one of hers" {
  twin = Version { ..version.square, id: 3, name: "Feed" }
  other = sample_with(it => it.put(twin))
  expect merged(scene.sample, other) fails :needs_version(SharedVersion { name: "Feed", .. })

  name: Name = each("square", "1:1")
  ours = sample_with(it => {
    it.versions[1].name = "FEED"
    it.put(Version { ..twin, name })
  })

  expect merged(ours, other).alone(1).versions.map(it => it.pan.across) == [0, 0, 0, 320]
}

type Difference = turn_round | recolor | rename(u8) | add | remove(u8) | picture(u8, Picture)

// The model follows each of the other scene's versions through what she does to hers.
test "shots are added with their figures, or else not at all" (
  seed: u32,
  differences: List<Difference>,
) {
  other = usual_scene(seed, 3)
  var alone = other.alone(0)
  var origins: List<Size?> = List.filled_by(alone.versions.size, i => some(i))
  for number, difference in differences {
    size = alone.versions.size
    match difference {
      :turn_round => {
        alone.versions = alone.versions.reversed()
        origins.reverse()
      }
      :recolor => alone.versions = alone.versions.map(it => Version { ..it, id: (it.id + 1) % 6 })
      :rename(choice) => {
        // Two renamed versions of one size can't be told apart.
        edit renamed = alone.versions[Int(choice) % size]
        if other.versions.count(it => it.delivery == renamed.delivery) == 1 {
          renamed.name = "Renamed {number}"
        }
      }
      :add => if alone.new_version() is some(added) {
        alone.put(Version {
          ..added,
          name: "New {number}",
          delivery: Raster { width: 500, height: 700 },
        })

        origins.push(none)
      }
      :remove(choice) => if size > 1 {
        alone.remove(alone.versions[Int(choice) % size].id)
        _ = origins.remove(Int(choice) % size)
      }
      :picture(choice, picture) => alone.versions[Int(choice) % size].picture = picture
    }
  }

  // This is what each shot would be like under her versions.
  var wanted = List<LoneShot>()
  var keeps_all = origins.count(it => it is not none) == other.versions.size
  for index in 0..3 {
    was = other.alone(index)
    var versions = List<Version>()
    for place, ours in alone.versions {
      centered = Version { ..ours, is_opened_up: false, pan: placing.Pan {} }
      own = if origins[place] is some(origin) { was.versions[origin] } else { centered }
      now = Version { ..ours, is_opened_up: own.is_opened_up, pan: own.pan }
      if outcome(Plan(was.shot, now)) != outcome(Plan(was.shot, own)) { keeps_all = false }

      versions.push(now)
    }

    wanted.push(LoneShot { ..was, versions })
  }

  var ours = Scene.of(alone)
  if keeps_all {
    add_shots(edit ours, other, "added ")
    expect List.filled_by(ours.shots.size, i => ours.alone(i)) == [alone] + wanted
  } else {
    expect add_shots(edit ours, other, "added ") fails :needs_version(_)
    expect ours == Scene.of(alone)
  }
}
