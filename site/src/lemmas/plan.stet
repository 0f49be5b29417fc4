// Lemmas on when a move can keep the protected region.
part of plan

// A pan changes where a crop is, and not its size.
proof fn whole_when_held(pan: Pan, shot: Shot, version: Version) {
  require shot.is_protecting

  spec moved = place(crop_size(shot, version), shot.recorded, shot.crop_multiple, pan)
  claim is_whole_at(pan, shot, version)
    == (moved.across.contains(shot.region.across) and moved.down.contains(shot.region.down))
}

// Whatever pan keeps the region starts the crop somewhere that `safe_travel` has to find.
proof fn travels_are_found(plan: Plan) {
  claim if plan.shot.is_protecting and can_be_whole(plan.shot, plan.version) {
    plan.safe_travels() is not none
  }

  (shot, version, size) = (plan.shot, plan.version, plan.crop.extent())
  prove every pan: Pan {
    if shot.is_protecting and is_whole_at(pan, shot, version) { plan.safe_travels() is not none }
  } by {
    whole_when_held(pan, shot, version)
    moved = place(size, shot.recorded, shot.crop_multiple, pan)
    prove keeps(moved.across.start, size.width, shot.region.across, shot.recorded.width)
    prove keeps(moved.down.start, size.height, shot.region.down, shot.recorded.height)
  }
}

pub spec fn is_long_enough(size: Extent, shot: Shot) -> Bool {
  can_hold(size.width, shot.region.across, shot.recorded.width, shot.crop_multiple)
    and can_hold(size.height, shot.region.down, shot.recorded.height, shot.crop_multiple)
}

// So whether the region can be kept depends on nothing but the crop's size.
pub proof fn whole_when_long_enough(plan: Plan) {
  spec shot = plan.shot
  claim can_be_whole(shot, plan.version)
    == (not shot.is_protecting or is_long_enough(plan.crop.extent(), shot))

  travels_when_long_enough(
    plan.crop.across, shot.region.across, shot.recorded.width, shot.crop_multiple,
  )
  travels_when_long_enough(
    plan.crop.down, shot.region.down, shot.recorded.height, shot.crop_multiple,
  )
  prove (plan.rescuing_pan() is not none) == (plan.safe_travels() is not none)
}
