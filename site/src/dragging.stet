// What it does to a shot to take hold of something on the picture and move it.
import ./asked { is_as_near }
import ./geometry { Rect }
import ./lone_shot { LoneShot, differ_by_a_pan }
import ./plan { Plan, forgets_no_move }
import ./region { Corner, moved, resized }
import ./shot { Shot }

pub type Grip = crop(id: u8) | region | corner(Corner)

spec fn has_followed(after: Rect, before: Rect, across: Int, down: Int, shot: Shot) -> Bool {
  after.extent() == before.extent()
    and is_as_near(
      after.across,
      before.across.start + across,
      shot.recorded.width,
      shot.crop_multiple,
    )
    and is_as_near(after.down, before.down.start + down, shot.recorded.height, shot.crop_multiple)
}

// The distances are in recorded pixels, to the right and down.
pub fn drag(edit alone: LoneShot, grip: Grip, across: i32, down: i32) {
  spec before = old alone
  claim never panics

  // A crop keeps its size and follows the pointer, and nothing else moves.
  claim if grip is :crop(id) {
    alone.shot == before.shot and differ_by_a_pan(alone.versions, before.versions, id)
  }

  claim if grip is :crop(id) and before.version(id) is some(was) {
    alone.version(id) is some(now)
      and has_followed(
        Plan(before.shot, now).crop,
        Plan(before.shot, was).crop,
        across,
        down,
        before.shot,
      )
  }

  claim if grip is :crop(id) and before.version(id) is some(was) {
    alone.version(id) is some(now) and forgets_no_move(now.pan, Plan(before.shot, was))
  }

  claim if grip is not :crop(_) {
    alone == LoneShot { ..before, shot: Shot { ..before.shot, region: alone.shot.region } }
  }

  // `moved` and `resized` claim where the region goes.
  spec region = before.shot.region
  spec recorded = before.shot.recorded
  claim if grip is :region { alone.shot.region == moved(region, across, down, recorded) }
  claim if grip is :corner(corner) {
    alone.shot.region == resized(region, corner, across, down, recorded)
  }

  shot = alone.shot
  match grip {
    :region => alone.shot.region = moved(shot.region, across, down, shot.recorded)
    :corner(corner) => alone.shot.region = resized(shot.region, corner, across, down, shot.recorded)
    :crop(id) => {
      plan = Plan(shot, alone.version(id) else return)
      pan = plan.pan_to(plan.crop.across.start + across, plan.crop.down.start + down)
      alone.set_pan(id, pan)
    }
  }
}

test "a crop that's pushed past an edge comes straight back" {
  var pushed = lone_shot.sample
  drag(edit pushed, :crop(1), 9000, 0)
  drag(edit pushed, :crop(1), -10, 0)
  expect pushed.plans()[1].crop.across.end() == 4598
}
