// The shots that something else has taken the place of, with the latest first.
import ./project { Project }

// The sample isn't kept, since starting over always brings it back.
pub fn set_aside(edit earlier: List<Project>, replaced: Project) {
  claim replaced == project.sample or earlier.has(replaced)
  claim every kept in old earlier { earlier.has(kept) }

  if replaced == project.sample or earlier.has(replaced) { return }
  earlier.insert(0, replaced)
}

test "a shot is kept once, and the sample never" {
  var first = project.sample, second = project.sample, earlier = List<Project>()
  first.shot.zoom = 110
  second.shot.zoom = 120
  for replaced in [first, project.sample, second, first] { set_aside(edit earlier, replaced) }
  expect earlier == [second, first]
}
