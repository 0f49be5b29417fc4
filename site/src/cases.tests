// Shots, versions and scenes for generated tests. A random one would seldom meet its `where`, so
// these are drawn as loose parts and then made to fit.
import random { Rng }
import ./aspect { Aspect }
import ./cameras { Camera }
import ./geometry { Multiple, Raster, Rect, Side, Span }
import ./lone_shot { LoneShot }
import ./names { Name }
import ./placing { Pan }
import ./scene { Scene, SceneShot }
import ./shot { Coverage, Percentage, Shot, Squeeze, Zoom }
import ./version { Picture, Version, most_versions }
import ./version_form { Preset }

pub data Case {
  recorded: Raster,
  squeeze: Squeeze,
  frame_thousandths: Int where 200 <= it <= 5000,
  frame_coverage: Coverage,
  crop_multiple: Multiple,
  region: Rect,
  zoom: Zoom,
  delivery: Raster,
  multiple: Multiple,
  picture: Picture,
  is_opened_up: Bool,
  pan: Pan,
}

pub fn Case.shot(self) -> Shot {
  Shot {
    recorded: @recorded,
    squeeze: @squeeze,
    frame_aspect: Aspect { across: @frame_thousandths, down: 1000 },
    frame_coverage: @frame_coverage,
    crop_multiple: @crop_multiple,
    region: Rect {
      across: wrapped(@region.across, @recorded.width),
      down: wrapped(@region.down, @recorded.height),
    },
    is_protecting: true,
    zoom: @zoom,
  }
}

pub fn Case.version(self) -> Version {
  Version {
    id: 0,
    name: "Generated",
    delivery: Raster {
      width: dividing(@delivery.width, @multiple),
      height: dividing(@delivery.height, @multiple),
    },
    multiple: @multiple,
    picture: @picture,
    is_opened_up: @is_opened_up,
    pan: @pan,
  }
}

fn wrapped(span: Span, side: Side) -> Span {
  start = span.start % side
  Span { start, length: (span.length - 1) % (side - start) + 1 }
}

fn dividing(side: Side, multiple: Multiple) -> Side {
  below = side - side % multiple
  Side.of(below) else (below + multiple)
}

pub data LooseShot {
  first: (Name, Case),
  others: List<(Name, Case)> where it.size < most_versions,
  first_id: u8,
  frame_aspect: Aspect,
  is_protecting: Bool,
}

// Generated values lean toward the ends of their ranges, where nearly every version is flagged. So
// the other kind has a real camera and real deliveries.
pub type LoneShotCase = extreme(LooseShot) | usual(seed: u32)

pub fn LoneShotCase.alone(self) -> LoneShot {
  match self {
    :extreme(loose) => fitted(loose)
    :usual(seed) => usual_lone_shot(seed)
  }
}

fn fitted(loose: LooseShot) -> LoneShot {
  var versions = List<Version>()
  for index, (name, case) in [loose.first] + loose.others {
    id = u8((Int(loose.first_id) + index) % most_versions)
    versions.push(Version { ..case.version(), id, name })
  }

  (frame_aspect, is_protecting) = (loose.frame_aspect, loose.is_protecting)
  LoneShot { shot: Shot { ..loose.first.1.shot(), frame_aspect, is_protecting }, versions }
}

// Each needs some care in a spreadsheet, in JSON or in an address.
const awkward_names: List<Name> = [
  "Scope, 2K",
  "The \"TV\" cut",
  "=1+1",
  "Carré ???>>>",
  "縦型 🎬",
  `a\b #1/2 100%`,
]

pub fn usual_lone_shot(seed: u32) -> LoneShot {
  var rng = random.new(seed)
  var ids: List<u8> = [0, 1, 2, 3, 4, 5]
  rng.shuffle(edit ids)
  var versions = List<Version>()
  for id in ids[..rng.between(1, most_versions)] { versions.push(usual_version(id, edit rng)) }
  LoneShot { shot: usual_shot(edit rng), versions }
}

// Each shot has its own figures, and its own framing of each version.
pub fn usual_scene(seed: u32, size: Int) -> Scene {
  var rng = random.new(seed)
  first = usual_lone_shot(seed)
  var shots = List<SceneShot>()
  for index in 0..size {
    var versions = List<Version>()
    for version in first.versions { versions.push(usual_version(version.id, edit rng)) }
    shot = Scene.of(LoneShot { shot: usual_shot(edit rng), versions }).shots[0]
    name = "{awkward_names[index % awkward_names.size]} {index}"
    shots.push(SceneShot { ..shot, id: "{index}", name })
  }

  Scene { ..Scene.of(first), shots }
}

fn usual_shot(edit rng: Rng) -> Shot {
  recorded = one_of(Camera.all, edit rng).recorded()
  squeezes: List<Squeeze> = [1, 1.33, 1.5, 1.8, 2]
  aspects = [aspect.scope, Aspect { across: 1850, down: 1000 }, Aspect { across: 16, down: 9 }]
  Shot {
    recorded,
    squeeze: one_of(squeezes, edit rng),
    frame_aspect: one_of(aspects, edit rng),
    frame_coverage: Percentage.units(rng.between(700, 1000)),
    crop_multiple: one_of([1, 2, 4, 8, 16], edit rng),
    region: Rect {
      across: near_the_middle(recorded.width, edit rng),
      down: near_the_middle(recorded.height, edit rng),
    },
    is_protecting: rng.chance(0.85),
    zoom: Percentage.units(rng.between(700, 1800)),
  }
}

fn near_the_middle(side: Side, edit rng: Rng) -> Span {
  Span { start: rng.between(side / 4, side / 2), length: rng.between(1, side / 3) }
}

fn usual_version(id: u8, edit rng: Rng) -> Version {
  preset = one_of(Preset.all, edit rng)
  multiple: Multiple = one_of([1, 2, 4, 8, 16], edit rng)
  Version {
    id,
    name: awkward_names[id],
    delivery: Raster {
      width: dividing(preset.width, multiple),
      height: dividing(preset.height, multiple),
    },
    multiple,
    picture: one_of(Picture.all, edit rng),
    is_opened_up: rng.chance(0.5),
    pan: Pan { across: rng.between(-600, 600), down: rng.between(-300, 300) },
  }
}

fn one_of<T: Copy>(choices: [T], edit rng: Rng) -> T { choices[rng.below(choices.size)] }

// Chromium takes a second or two over each shot, so the page tests get just these. The last
// three are at the limits, where the page's JavaScript has its largest numbers.
pub const page_shots: List<LoneShot> = List.filled_by(8, seed => usual_lone_shot(u32(seed))) + [
  at_the_limits(Raster { width: 20_000, height: 20_000 }, 3, 1, 400),
  at_the_limits(Raster { width: 20_000, height: 17 }, 3, 16, 50),
  at_the_limits(Raster { width: 16, height: 19_999 }, 0.5, 7, 100),
]

fn at_the_limits(
  recorded: Raster,
  squeeze: Squeeze,
  crop_multiple: Multiple,
  zoom: Zoom,
) -> LoneShot {
  deliveries = [(20_000, 20_000), (16, 20_000), (20_000, 16), (16, 16), (19_999, 17), (17, 19_999)]
  var versions = List<Version>()
  for id, (width, height) in deliveries {
    shift = if id % 2 == 0 { -20_000 } else { 20_000 }
    versions.push(Version {
      id: u8(id),
      name: awkward_names[id],
      delivery: Raster { width, height },
      multiple: if id < 4 { 16 } else { 1 },
      picture: Picture.all[id],
      is_opened_up: id < 3,
      pan: Pan { across: shift, down: -shift },
    })
  }

  LoneShot {
    shot: Shot { ..shot.sample, recorded, squeeze, crop_multiple, zoom, region: Rect(0, 3, 9, 9) },
    versions,
  }
}

test "the usual shots have plenty of each flag, and of none" {
  plans = List.filled_by(200, seed => usual_lone_shot(u32(seed))).flat_map(it => it.plans())
  (is_cut, is_enlarged) = (each(false, true), each(false, true))
  alike = plans.count(it => (it.cut() is not none, it.is_enlarged()) == (is_cut, is_enlarged))
  expect alike > plans.size / 20
}
