import ./aspect { Aspect }
import ./cases { LoneShotCase, usual_scene }
import ./geometry { Raster, Rect }
import ./placing { Pan }
import ./shot { Shot }
import ./version { Version }

test "a scene of any one shot comes back the same from its link" (case: LoneShotCase) {
  expect unpack(pack(Scene.of(case.alone()))) == Scene.of(case.alone())
}

test "a scene of any size comes back the same from its link" {
  shared = usual_scene(each(0, 1, 2), each(2, 37, 100))
  expect unpack(pack(shared)) == shared
}

test "a link that's cut short anywhere is refused" {
  packed = pack(usual_scene(each(0, 1), each(1, 2)))
  for size in 0..packed.size { expect unpack(packed.first_bytes(size)) is none }
}

// What's inside a link that was sent in January 2027. No field has its default.
const sent = concat([
  `{"shot":{"recorded":{"width":4096,"height":2160},"squeeze":1.25,`,
  `"frame_aspect":{"across":1850,"down":1000},"frame_coverage":92.5,"crop_multiple":4,`,
  `"region":{"across":{"start":10,"length":30},"down":{"start":20,"length":40}},`,
  `"is_protecting":false,"zoom":112.5},`,
  `"versions":[{"id":4,"name":"Carré","delivery":{"width":1080,"height":1920},"multiple":8,`,
  `"picture":"portrait","is_opened_up":true,"pan":{"across":-12,"down":34}}]}`,
]).utf8_lossy()

test "a link that was sent before still means the same" {
  shot = Shot {
    recorded: Raster { width: 4096, height: 2160 },
    squeeze: 1.25,
    frame_aspect: Aspect { across: 1850, down: 1000 },
    frame_coverage: 92.5,
    crop_multiple: 4,
    region: Rect(10, 20, 30, 40),
    is_protecting: false,
    zoom: 112.5,
  }

  version = Version {
    id: 4,
    name: "Carré",
    delivery: Raster { width: 1080, height: 1920 },
    multiple: 8,
    picture: :portrait,
    is_opened_up: true,
    pan: Pan { across: -12, down: 34 },
  }

  expect unpack(codec.base64_url(sent)) == Scene.of(LoneShot { shot, versions: [version] })
}

test "a link that breaks a limit is refused, and not rounded or trimmed" {
  (right, wrong) = each(
    (`"width":4096`, `"width":20001`),
    (`"squeeze":1.25`, `"squeeze":0`),
    (`"squeeze":1.25`, `"squeeze":1.255`),
    (`"across":1850`, `"across":5001`),
    (`"crop_multiple":4`, `"crop_multiple":0`),
    (`"start":10`, `"start":4067`),
    (`"zoom":112.5`, `"zoom":400.1`),
    (`"id":4`, `"id":6`),
    (`"Carré"`, `""`),
    (`"multiple":8`, `"multiple":16`),
    (`"down":34`, `"down":20001`),
  )
  expect sent.contains(right)
  expect unpack(codec.base64_url(sent.replace(right, wrong))) is none
}

test "a link has to have a version" {
  (shot, _) = sent.cut('[')
  expect unpack(codec.base64_url("{shot}[]}")) is none
}

// What's inside a link to a scene, as it was first written.
const sent_scene = concat([
  `{"frame_aspect":{"across":1850,"down":1000},"deliverables":[{"id":4,"name":"Carré",`,
  `"delivery":{"width":1080,"height":1920},"multiple":8,"picture":"portrait"}],"clips":[`,
  `{"id":"0","name":"Shot 1","recorded":{"width":4096,"height":2160},"squeeze":1.25,`,
  `"frame_coverage":92.5,"crop_multiple":4,"is_protecting":false,"zoom":112.5,`,
  `"region":{"across":{"start":10,"length":30},"down":{"start":20,"length":40}},`,
  `"framings":[{"is_opened_up":true,"pan":{"across":-12,"down":34}}]},`,
  `{"id":"1","name":"12A","recorded":{"width":1920,"height":1080},"squeeze":1,`,
  `"frame_coverage":100,"crop_multiple":2,"is_protecting":true,"zoom":100,`,
  `"region":{"across":{"start":0,"length":9},"down":{"start":0,"length":9}},"framings":[{}]}]}`,
]).utf8_lossy()

test "a link to a scene still means the same" {
  opened = try unpack(codec.base64_url(sent_scene))
  expect opened.shots.map(it => it.name) == ["Shot 1", "12A"]
  expect Scene.of(opened.alone(0)) == unpack(codec.base64_url(sent))
}

test "a scene is written in the form that links and saves have always had" {
  expect json.encode(scene.sample)
    == [
      `{"frame_aspect":{"across":2390,"down":1000},"deliverables":[`,
      `{"id":0,"name":"Widescreen","delivery":{"width":1920,"height":1080},"multiple":2,`,
      `"picture":"intended"},`,
      `{"id":1,"name":"Square","delivery":{"width":1080,"height":1080},"multiple":2,`,
      `"picture":"full"},`,
      `{"id":2,"name":"Vertical","delivery":{"width":1080,"height":1920},"multiple":2,`,
      `"picture":"full"}],"clips":[`,
      `{"id":"0","name":"Shot 1","recorded":{"width":4608,"height":3164},"squeeze":1.33,`,
      `"frame_coverage":90.0,"crop_multiple":2,`,
      `"region":{"across":{"start":2340,"length":880},"down":{"start":1130,"length":620}},`,
      `"is_protecting":true,"zoom":100.0,"framings":[`,
      `{"is_opened_up":false,"pan":{"across":0,"down":0}},`,
      `{"is_opened_up":false,"pan":{"across":320,"down":0}},`,
      `{"is_opened_up":true,"pan":{"across":0,"down":0}}]}]}`,
    ].join("")
}

test "a link that breaks a rule of a scene is refused" {
  (right, wrong) = each(
    (`"12A"`, `"Shot 1"`),
    (`"12A"`, `" 12A"`),
    (`"12A"`, `""`),
    (`"id":"1"`, `"id":"0"`),
    (`"id":4`, `"id":6`),
    (`"multiple":8`, `"multiple":16`),
    (`"start":10`, `"start":4067`),
    (`[{}]`, `[]`),
    (`[{}]`, `[{},{}]`),
  )
  expect sent_scene.contains(right)
  expect unpack(codec.base64_url(sent_scene.replace(right, wrong))) is none
}

test "a link has to have 1 to 100 shots" {
  size = each(0, 1, 100, 101)
  shot = json.encode(scene.sample.shots[0])
  shots = List.filled_by(size, i => shot.replace(`"0"`, "\"{i}\"").replace("Shot 1", "{i}"))
  written = json.encode(scene.sample).replace(shot, shots.join(","))
  expect (unpack(codec.base64_url(written)) is not none) == (size is 1 | 100)
}
