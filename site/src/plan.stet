// All the working for one version of a shot. Whatever the page says of a version comes from here.
import ./asked { is_asked_picture, is_asked_size, is_placed }
import ./bars { Layout, fills_exactly, lay_out }
import ./exact { Shape }
import ./geometry { Extent, Multiple, Rect, Side, Span }
import ./placing { Pan, longer_holds_shorter, pan_to, place }
import ./protection {
  Margins, Travel, can_hold, free_travel, keeps, overhang, room_within, safe_travel,
  travels_when_long_enough,
}
import ./scaling { Factor, Stretch, scale_factor, states_stretch, stretch_of }
import ./shot { Coverage, Shot, Zoom }
import ./version { Version }
import ./window { Window, crop_size, grows_further_out }

part lemmas/plan

pub type Plan {
  pub readonly shot: Shot,
  pub readonly version: Version,
  pub readonly crop: Rect,
  pub readonly layout: Layout,
  pub readonly stretch: Stretch,
}
  // Picture and bars add up exactly to the delivery size, in the multiples that it requires.
  claim fills_exactly(@layout.across, @version.delivery.width, @version.multiple)
  claim fills_exactly(@layout.down, @version.delivery.height, @version.multiple)
  // The picture has the shape that was asked for, and is as large as the delivery allows.
  claim is_asked_picture(@layout.across.picture, @layout.down.picture, @shot, @version)
  // The crop stays inside the recorded image, with its edges on the shot's multiple.
  claim @crop.across.start + @crop.across.length <= @shot.recorded.width
  claim @crop.down.start + @crop.down.length <= @shot.recorded.height
  claim @crop.across.start % @shot.crop_multiple == 0
    and @crop.across.length % @shot.crop_multiple == 0
  claim @crop.down.start % @shot.crop_multiple == 0 and @crop.down.length % @shot.crop_multiple == 0
  // The crop has the shape and size that were asked for. `Shot.frame` has its own claim.
  claim is_asked_size(@crop.extent(), @shot.frame().extent(), @shot, @version)
  // It's as far from the center as it was moved, unless an edge of the recording stopped it.
  claim is_placed(@crop.across, @version.pan.across, @shot.recorded.width, @shot.crop_multiple)
  claim is_placed(@crop.down, @version.pan.down, @shot.recorded.height, @shot.crop_multiple)
  // Two plans of the same shot and version have the same crop.
  claim @crop == crop_of(@shot, @version)
  // Any stretch is stated.
  claim states_stretch(
    @stretch,
    Extent { width: @crop.across.length, height: @crop.down.length },
    @shot.squeeze,
    Extent { width: @layout.across.picture, height: @layout.down.picture },
  )

pub fn Plan.new(shot: Shot, version: Version) -> Plan {
  claim never panics
  claim result.shot == shot and result.version == version

  (crop, layout) = (crop_of(shot, version), layout_of(shot, version))
  stretch = stretch_of(crop.extent(), shot.squeeze, layout.picture())
  Plan { shot, version, crop, layout, stretch }
}

fn crop_of(shot: Shot, version: Version) -> Rect {
  place(crop_size(shot, version), shot.recorded, shot.crop_multiple, version.pan)
}

// A crop that hasn't been moved has the same room on both sides, as nearly as the multiple allows.
pub proof fn unmoved_is_centered(plan: Plan) {
  require plan.version.pan == Pan {}

  spec (shot, across, down) = (plan.shot, plan.crop.across, plan.crop.down)
  claim 0 <= shot.recorded.width - across.length - 2 * across.start < 2 * shot.crop_multiple
  claim 0 <= shot.recorded.height - down.length - 2 * down.start < 2 * shot.crop_multiple
}

// A version that's opened up is cut from the recording, so the size of the frame is nothing to it.
pub proof fn opening_up_ignores_the_frame(shot: Shot, version: Version, frame_coverage: Coverage) {
  require version.is_opened_up
  claim Plan(Shot { ..shot, frame_coverage }, version).crop == Plan(shot, version).crop
}

// Zooming out never loses a pixel that a version had, wherever it's been moved to.
pub proof fn zooming_out_loses_nothing(shot: Shot, version: Version, wider: Zoom) {
  require wider <= shot.zoom

  spec before = Plan(shot, version).crop
  spec after = Plan(Shot { ..shot, zoom: wider }, version).crop
  claim after.across.contains(before.across) and after.down.contains(before.down)

  spec window = Window(shot, version)
  prove Window(Shot { ..shot, zoom: wider }, version) == window
  grows_further_out(window.width, shot.zoom, wider)
  grows_further_out(window.height, shot.zoom, wider)
  longer_holds_shorter(
    before.across, after.across, version.pan.across, shot.recorded.width, shot.crop_multiple,
  )
  longer_holds_shorter(
    before.down, after.down, version.pan.down, shot.recorded.height, shot.crop_multiple,
  )
}

pub fn layout_of(shot: Shot, version: Version) -> Layout {
  lay_out(Shape.of(version.proportions(shot)), version.delivery, version.multiple)
}

// The factor is the picture over the crop, to the nearest ten-thousandth.
spec fn is_factor(factor: Factor, crop: Span, picture: Int) -> Bool {
  2 * (factor.units * crop.length - picture * 10_000).abs() <= crop.length
}

// This includes the unsqueezing.
pub fn Plan.scale_across(self) -> Factor {
  claim is_factor(result, @crop.across, @layout.across.picture)

  scale_factor(@crop.across.length, @layout.across.picture)
}

pub fn Plan.scale_down(self) -> Factor {
  claim is_factor(result, @crop.down, @layout.down.picture)

  scale_factor(@crop.down.length, @layout.down.picture)
}

// Whether the picture has more pixels than were recorded for it, in either direction.
pub fn Plan.is_enlarged(self) -> Bool {
  claim result
    == (@layout.across.picture > @crop.across.length or @layout.down.picture > @crop.down.length)
  claim result == (@scale_across() > 1 or @scale_down() > 1)

  not @crop.extent().covers(@layout.picture())
}

// Whether a side of the picture, or any bar, is odd. FFmpeg's pad may round those.
pub fn Plan.has_odd_picture_or_bar(self) -> Bool {
  spec across = @layout.across
  spec down = @layout.down
  spec sizes = [across.picture, down.picture, across.before, across.after, down.before, down.after]
  claim result == not every size in sizes { size % 2 == 0 }

  // The page's advice works.
  claim if @version.multiple == 2 { not result }

  @layout.across.has_odd_part() or @layout.down.has_odd_part()
}

spec fn has_pixel(rect: Rect, x: Int, y: Int) -> Bool {
  rect.across.start <= x < rect.across.start + rect.across.length
    and rect.down.start <= y < rect.down.start + rect.down.length
}

spec fn loses_a_pixel(region: Rect, crop: Rect) -> Bool {
  any x in region.across.start..region.across.start + region.across.length {
    any y in region.down.start..region.down.start + region.down.length { not has_pixel(crop, x, y) }
  }
}

// The crop would hold the region if it were this much longer at each end, and not with any less.
spec fn is_just_short(crop: Span, before: Int, after: Int, region: Span) -> Bool {
  (start, end) = (crop.start - before, crop.start + crop.length + after)
  before >= 0
    and after >= 0
    and start <= region.start
    and region.start + region.length <= end
    and (before == 0 or start == region.start)
    and (after == 0 or end == region.start + region.length)
}

// How far the protected region sticks out of the crop, or none if it's all kept.
pub fn Plan.cut(self) -> Margins? {
  claim (result is not none) == (@shot.is_protecting and loses_a_pixel(@shot.region, @crop))
  claim if result is some(cut) {
    is_just_short(@crop.across, cut.left, cut.right, @shot.region.across)
      and is_just_short(@crop.down, cut.top, cut.bottom, @shot.region.down)
  }

  margins = overhang(try @shot.protected(), @crop)
  if margins.is_zero() { none } else { margins }
}

spec fn keeps_a_pixel(region: Rect, crop: Rect) -> Bool {
  any x in region.across.start..region.across.start + region.across.length {
    any y in region.down.start..region.down.start + region.down.length { has_pixel(crop, x, y) }
  }
}

// Whether the crop has no pixel of the protected region.
pub fn Plan.misses_region(self) -> Bool {
  claim result == (@shot.is_protecting and not keeps_a_pixel(@shot.region, @crop))

  // A miss is a cut too, so it has the same flag and the same rescue.
  claim if result { @cut() is not none }

  region = @shot.protected() else return false
  is_overlapping = @crop.across.overlaps(region.across) and @crop.down.overlaps(region.down)

  // The top left corner of the overlap is a pixel of both.
  spec x = max(@crop.across.start, region.across.start)
  spec y = max(@crop.down.start, region.down.start)
  prove if is_overlapping { has_pixel(@crop, x, y) and has_pixel(region, x, y) }
  not is_overlapping
}

// Moving by `before` or `after` stays in the image, and one more multiple wouldn't.
spec fn is_all_the_room(
  crop: Span,
  before: Int,
  after: Int,
  side: Int,
  multiple: Multiple,
) -> Bool {
  before == crop.start
    and after >= 0
    and after % multiple == 0
    and side - multiple < crop.start + crop.length + after <= side
}

// How far the crop can move before it meets the edge of the recording.
pub fn Plan.room(self) -> Margins {
  claim is_all_the_room(
    @crop.across, result.left, result.right, @shot.recorded.width, @shot.crop_multiple,
  )
  claim is_all_the_room(
    @crop.down, result.top, result.bottom, @shot.recorded.height, @shot.crop_multiple,
  )

  (recorded, multiple) = (@shot.recorded, @shot.crop_multiple)
  across = free_travel(@crop.across, recorded.width, multiple)
  room_within(@crop, across, free_travel(@crop.down, recorded.height, multiple))
}

// Of the starts that are on a multiple, the region is kept at just those from `before` pixels back
// to `after` pixels ahead.
spec fn is_all_the_safe_room(
  crop: Span,
  before: Int,
  after: Int,
  region: Span,
  side: Side,
  multiple: Multiple,
) -> Bool {
  (first, last) = (crop.start - before, crop.start + after)
  first % multiple == 0
    and last % multiple == 0
    and 0 <= first <= crop.start <= last <= side
    and every start in 0..=side {
      if start % multiple == 0 {
        keeps(start, crop.length, region, side) == (first <= start <= last)
      }
    }
}

// How far it can move and still keep the protected region, or none if it isn't keeping one.
pub fn Plan.safe_room(self) -> Margins? {
  spec region = @shot.region
  spec recorded = @shot.recorded
  spec multiple = @shot.crop_multiple
  claim (result is not none) == (@shot.is_protecting and not loses_a_pixel(region, @crop))
  claim if result is some(room) {
    is_all_the_safe_room(
      @crop.across, room.left, room.right, region.across, recorded.width, multiple,
    )
      and is_all_the_safe_room(
        @crop.down, room.top, room.bottom, region.down, recorded.height, multiple,
      )
  }

  if @cut() is not none { return none }

  // The place where the crop is now is one that keeps the region.
  prove if @shot.is_protecting {
    keeps(@crop.across.start, @crop.across.length, region.across, recorded.width)
      and keeps(@crop.down.start, @crop.down.length, region.down, recorded.height)
  }

  (across, down) = try @safe_travels()
  room_within(@crop, across, down)
}

fn Plan.safe_travels(self) -> (Travel, Travel)? {
  (region, recorded, multiple) = (try @shot.protected(), @shot.recorded, @shot.crop_multiple)
  across = try safe_travel(@crop.across, region.across, recorded.width, multiple)
  (across, try safe_travel(@crop.down, region.down, recorded.height, multiple))
}

// A crop that's held at an edge remembers how far it was moved, for when a zoom gives it room
// again. So in a direction where this pan leaves the crop where it is, the move has to be as it
// was.
pub spec fn forgets_no_move(pan: Pan, plan: Plan) -> Bool {
  moved = place(plan.crop.extent(), plan.shot.recorded, plan.shot.crop_multiple, pan)
  (moved.across != plan.crop.across or pan.across == plan.version.pan.across)
    and (moved.down != plan.crop.down or pan.down == plan.version.pan.down)
}

// The pan that moves the crop's corner to x and y, or as near as the recording allows.
pub fn Plan.pan_to(self, x: Int, y: Int) -> Pan {
  claim forgets_no_move(result, self)

  pan = pan_to(x, y, @crop.extent(), @shot.recorded, @shot.crop_multiple)
  moved = place(@crop.extent(), @shot.recorded, @shot.crop_multiple, pan)
  Pan {
    across: if moved.across == @crop.across { @version.pan.across } else { pan.across },
    down: if moved.down == @crop.down { @version.pan.down } else { pan.down },
  }
}

// Whether the version loses nothing that's protected, once it's been given this pan.
pub spec fn is_whole_at(pan: Pan, shot: Shot, version: Version) -> Bool {
  Plan(shot, Version { ..version, pan }).cut() is none
}

// Whether any move at all would do that.
pub spec fn can_be_whole(shot: Shot, version: Version) -> Bool {
  any pan: Pan { is_whole_at(pan, shot, version) }
}

// No start that keeps the region is nearer to the crop than `moved` is.
spec fn is_least_move(
  crop: Span,
  moved: Span,
  region: Span,
  side: Side,
  multiple: Multiple,
) -> Bool {
  every start in 0..=side {
    if start % multiple == 0 and keeps(start, crop.length, region, side) {
      (moved.start - crop.start).abs() <= (start - crop.start).abs()
    }
  }
}

// The smallest move that keeps the protected region, or none if no move would.
pub fn Plan.rescuing_pan(self) -> Pan? {
  spec region = @shot.region
  spec recorded = @shot.recorded
  spec multiple = @shot.crop_multiple
  claim (result is not none) == (@shot.is_protecting and can_be_whole(@shot, @version))
  claim if result is some(pan) { is_whole_at(pan, @shot, @version) }
  claim if result is some(pan) { forgets_no_move(pan, self) }
  claim if result is some(pan) {
    moved = place(@crop.extent(), recorded, multiple, pan)
    moved.across.contains(region.across)
      and moved.down.contains(region.down)
      and is_least_move(@crop.across, moved.across, region.across, recorded.width, multiple)
      and is_least_move(@crop.down, moved.down, region.down, recorded.height, multiple)
  }

  proof travels_are_found(self)
  (across, down) = try @safe_travels()
  x = @crop.across.start.clamp(across.first, across.last)
  pan = @pan_to(x, @crop.down.start.clamp(down.first, down.last))
  proof whole_when_held(pan, @shot, @version)
  prove is_whole_at(pan, @shot, @version)
  pan
}
