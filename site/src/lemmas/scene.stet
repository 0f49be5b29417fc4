// Facts about the ids of a scene's versions.
part of scene

// No two versions have the same id.
proof fn ids_differ(all: [SharedVersion]) {
  require have_distinct_colors(all.map(it => it.id))
  claim every i in 0..all.size {
    every j in 0..all.size { i == j or all[i].id != all[j].id }
  }
}

// A shot keeps its own so long as each framing is the one that it had for that id.
proof fn framings_follow_ids(after: Scene, before: Scene, index: Size) {
  require index < after.shots.size and index < before.shots.size
  require after.shots[index]
    == SceneShot { ..before.shots[index], framings: after.shots[index].framings }
  require every k, shared in after.versions {
    after.shots[index].framings[k] == before.framing(before.shots[index], shared.id)
  }

  claim keeps_its_own(after.alone(index), before.alone(index))

  spec (now, then) = (after.alone(index).versions, before.alone(index).versions)
  prove every k in 0..now.size {
    now[k] == after.versions[k].framed(after.shots[index].framings[k])
  }

  prove every k in 0..then.size {
    then[k] == before.versions[k].framed(before.shots[index].framings[k])
  }
}
