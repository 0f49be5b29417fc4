// Facts about the ids of a scene's versions.
part of scene

proof fn counts_agree(versions: [Version], deliverables: [Deliverable], id: u8) {
  require versions.size == deliverables.size
  require every i, version in versions { version.id == deliverables[i].id }
  claim versions.count(it => it.id == id) == deliverables.count(it => it.id == id)

  if versions.size > 0 { counts_agree(versions[1..], deliverables[1..], id) }
}

// No two versions have the same id.
proof fn ids_differ(all: [Deliverable]) {
  require have_distinct_colors(all)
  claim every i in 0..all.size {
    every j in 0..all.size { i == j or all[i].id != all[j].id }
  }
}

// A shot keeps its own so long as each framing is the one that it had for that id.
proof fn framings_follow_ids(after: Scene, before: Scene, index: Size) {
  require index < after.clips.size and index < before.clips.size
  require after.clips[index]
    == Clip { ..before.clips[index], framings: after.clips[index].framings }
  require every k, deliverable in after.deliverables {
    after.clips[index].framings[k] == before.framing(before.clips[index], deliverable.id)
  }

  claim keeps_its_own(after.alone(index), before.alone(index))

  spec (now, then) = (after.alone(index).versions, before.alone(index).versions)
  prove every k in 0..now.size {
    now[k] == framed(after.deliverables[k], after.clips[index].framings[k])
  }

  prove every k in 0..then.size {
    then[k] == framed(before.deliverables[k], before.clips[index].framings[k])
  }
}
