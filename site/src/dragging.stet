// What it does to a project to take hold of something on the picture and move it.
import ./plan { Plan }
import ./project { Project }
import ./region { Corner, moved, resized }

pub type Grip = crop(id: u8) | region | corner(Corner)

// The distances are in recorded pixels, to the right and down.
pub fn drag(edit project: Project, grip: Grip, across: i32, down: i32) {
  // A crop that's held at an edge remembers its pan, and a mere click mustn't lose that.
  if across == 0 and down == 0 { return }

  shot = project.shot
  match grip {
    :region => project.shot.region = moved(shot.region, across, down, shot.recorded)
    :corner(corner) =>
      project.shot.region = resized(shot.region, corner, across, down, shot.recorded)
    :crop(id) => {
      plan = Plan(shot, project.version(id) else return)
      pan = plan.pan_to(plan.crop.across.start + across, plan.crop.down.start + down)
      project.set_pan(id, pan)
    }
  }
}

test "a crop that's pushed past an edge comes straight back" {
  var pushed = project.sample
  drag(edit pushed, :crop(1), 9000, 0)
  drag(edit pushed, :crop(1), -10, 0)
  expect pushed.plans()[1].crop.across.end() == 4598
}
