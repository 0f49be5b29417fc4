// "Slide all", which does "Slide to keep it" wherever a card would offer that.
import ./lone_shot { LoneShot }
import ./placing { Pan }
import ./plan { Plan }
import ./scene { Scene }
import ./version { Version }
import ./zoom_limit { zoom_to_keep_region }

// This is when a version's card has the button.
spec fn offers_slide(plan: Plan) -> Bool {
  plan.cut() is not none and zoom_to_keep_region(plan.shot, plan.version) == plan.shot.zoom
}

// Where the version would slide to, or none if it needn't or can't.
fn slide_of(plan: Plan) -> Pan? {
  if plan.cut() is none { none } else { plan.rescuing_pan() }
}

pub fn can_slide(plan: Plan) -> Bool {
  claim result == offers_slide(plan)

  slide_of(plan) is not none
}

// The move is the one that `LoneShot.rescue` makes. Any other version is left just as it was.
spec fn is_slid(after: Version, before: Plan) -> Bool {
  if offers_slide(before) {
    after == Version { ..before.version, pan: after.pan }
      and before.rescuing_pan() == after.pan
      and Plan(before.shot, after).cut() is none
  } else {
    after == before.version
  }
}

fn slid(plan: Plan) -> Version {
  claim is_slid(result, plan)

  pan = slide_of(plan) else return plan.version
  Version { ..plan.version, pan }
}

// Nothing changes but those moves, so no zoom does.
spec fn is_all_slid(after: LoneShot, before: LoneShot) -> Bool {
  after.shot == before.shot
    and after.versions.size == before.versions.size
    and every i, was in before.versions { is_slid(after.versions[i], Plan(before.shot, was)) }
}

fn all_slid(alone: LoneShot) -> LoneShot {
  claim is_all_slid(result, alone)

  LoneShot { ..alone, versions: alone.plans().map(slid) }
}

pub fn slide_all(edit scene: Scene) {
  spec before = old scene
  claim scene.shots.size == before.shots.size
  claim every i, was in before.shots {
    scene.shots[i].id == was.id
      and scene.shots[i].name == was.name
      and is_all_slid(scene.alone(i), before.alone(i))
  }

  for index in 0..scene.shots.size {
    invariant every i, was in before.shots {
      scene.shots[i].id == was.id and scene.shots[i].name == was.name
    }

    invariant every done in 0..index { is_all_slid(scene.alone(done), before.alone(done)) }
    invariant every next in index..scene.shots.size { scene.alone(next) == before.alone(next) }

    scene.put(index, all_slid(scene.alone(index)))
  }
}
