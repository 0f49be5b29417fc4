import ./bars { Layout }
import ./cases { LoneShotCase }
import ./figures { Figures, decimals_in, integers_in, strip }
import ./geometry { Extent }
import ./version { Version }

// The arguments are in FFmpeg's order: crop=w:h:x:y, scale=w:h and pad=w:h:x:y.
pub fn check_filter(filter: Str, shot: Shot, version: Version) {
  [crop, scale, square_pixels, pad] = filter.split(',').list() else panic("there are four filters")
  [width, height, x, y] = arguments(crop.strip_suffix(":exact=1") else "", "crop")
    else panic("{crop} isn't an exact crop")
  [across, down] = arguments(scale, "scale") else panic("{scale} isn't a scale")
  [full_width, full_height, left, top] = arguments(pad, "pad") else panic("{pad} isn't a pad")
  expect square_pixels == "setsar=1"
  figures = Figures {
    crop: Rect(x, y, width, height),
    layout: Layout {
      across: strip(left, across, full_width - left - across),
      down: strip(top, down, full_height - top - down),
    },
    delivery: Extent { width: full_width, height: full_height },
  }

  figures.check(shot, version)
}

fn arguments(filter: Str, name: Str) -> List<Int> {
  listed = filter.strip_prefix("{name}=") else return []
  listed.split(':').list().map(it => it.to_int() else panic("{it} isn't a whole number"))
}

// The whole numbers in a step's outcome, and then in its sums.
fn integers_of(step: Step) -> List<Int> { integers_in("{step.outcome} {step.sums.join(" ")}") }

fn figures_in(crop: Step, bars: Step) -> Figures {
  [width, height, x, y] = integers_of(crop) else panic("a crop has four figures")
  [full_width, full_height, left, across, right, total_width, top, down, bottom, total_height] =
    integers_of(bars) else panic("the bars have ten figures")
  expect (total_width, total_height) == (full_width, full_height)
  Figures {
    crop: Rect(x, y, width, height),
    layout: Layout { across: strip(left, across, right), down: strip(top, down, bottom) },
    delivery: Extent { width: full_width, height: full_height },
  }
}

test "the filter crops inside the recording, and pads to the delivery" (case: LoneShotCase) {
  for plan in case.alone().plans() { check_filter(ffmpeg_filter(plan), plan.shot, plan.version) }
}

test "the sums in the working come out, and agree from step to step" (case: LoneShotCase) {
  for plan in case.alone().plans() {
    [unsqueeze, frame, crop, scale, bars, _] = steps_of(plan) else panic("there are six steps")
    (shot, figures) = (plan.shot, figures_in(crop, bars))
    figures.check(shot, plan.version)

    seen = decimals_in(unsqueeze.outcome)
    expect seen
      == [F64(shot.recorded.width * shot.squeeze.units) / 100.0, F64(shot.recorded.height)]
    [width, height, x, y] = integers_of(frame) else panic("a frame has four figures")
    expect Rect(x, y, width, height) == shot.frame()

    (from, to) = (figures.crop.extent(), figures.layout.picture())
    expect integers_in(scale.outcome) == [to.width, to.height]
    expect scale.sums[0].starts_with("Across: {to.width} ÷ {from.width} = ")
    expect scale.sums[1].starts_with("Down: {to.height} ÷ {from.height} = ")
    figures.check_scales(scale.sums.map(sum => decimals_in(sum)[2]))
    figures.check_stretch(scale.notes[0], shot)

    (across, down) = (figures.layout.across, figures.layout.down)
    expect bars.notes[0].contains("differ")
      == ((across.before, down.before) != (across.after, down.after))
    expect bars.notes[0].contains("fills") == (to == figures.delivery)
  }
}

test "the working gives the room on the right sides" (case: LoneShotCase) {
  for plan in case.alone().plans() {
    (step, room) = (steps_of(plan)[5], plan.room())
    expect integers_of(step) == [
      room.left + room.right,
      room.top + room.bottom,
      room.left,
      room.right,
      room.top,
      room.bottom,
    ]
    match plan.safe_room() {
      some(safe) =>
        expect integers_in(step.notes[0]) == [safe.left, safe.right, safe.top, safe.bottom]
      none => expect step.notes.is_empty()
    }
  }
}
