import ./aspect { Aspect }
import ./cases { ProjectCase, usual_project }
import ./geometry { Raster, Rect }
import ./placing { Pan }
import ./shot { Shot }
import ./version { Version }

test "any project comes back the same from its link" (case: ProjectCase) {
  expect unpack(pack(case.project())) == case.project()
}

test "a link that's cut short anywhere is refused" {
  packed = pack(usual_project(each(0, 1)))
  for size in 0..packed.size { expect unpack(packed.first_bytes(size)) is none }
}

// What's inside a link that was sent in January 2027. No field has its default.
const sent = concat([
  `{"shot":{"recorded":{"width":4096,"height":2160},"squeeze":1.25,`,
  `"frame_aspect":{"across":1850,"down":1000},"frame_coverage":92.5,"crop_multiple":4,`,
  `"region":{"across":{"start":10,"length":30},"down":{"start":20,"length":40}},`,
  `"is_protecting":false,"zoom":112.5},`,
  `"versions":[{"id":4,"name":"Carré","delivery":{"width":1080,"height":1920},"multiple":8,`,
  `"picture":"portrait","is_opened_up":true,"pan":{"across":-12,"down":34}}]}`,
]).utf8_lossy()

test "a link that was sent before still means the same" {
  shot = Shot {
    recorded: Raster { width: 4096, height: 2160 },
    squeeze: 1.25,
    frame_aspect: Aspect { across: 1850, down: 1000 },
    frame_coverage: 92.5,
    crop_multiple: 4,
    region: Rect(10, 20, 30, 40),
    is_protecting: false,
    zoom: 112.5,
  }

  version = Version {
    id: 4,
    name: "Carré",
    delivery: Raster { width: 1080, height: 1920 },
    multiple: 8,
    picture: :portrait,
    is_opened_up: true,
    pan: Pan { across: -12, down: 34 },
  }

  expect unpack(codec.base64_url(sent)) == Project { shot, versions: [version] }
}

test "a link that breaks a limit is refused, and not rounded or trimmed" {
  (right, wrong) = each(
    (`"width":4096`, `"width":20001`),
    (`"squeeze":1.25`, `"squeeze":0`),
    (`"squeeze":1.25`, `"squeeze":1.255`),
    (`"across":1850`, `"across":5001`),
    (`"crop_multiple":4`, `"crop_multiple":0`),
    (`"start":10`, `"start":4067`),
    (`"zoom":112.5`, `"zoom":400.1`),
    (`"id":4`, `"id":6`),
    (`"Carré"`, `""`),
    (`"multiple":8`, `"multiple":16`),
    (`"down":34`, `"down":20001`),
  )
  expect sent.contains(right)
  expect unpack(codec.base64_url(sent.replace(right, wrong))) is none
}

test "a link has to have a version" {
  (shot, _) = sent.cut('[')
  expect unpack(codec.base64_url("{shot}[]}")) is none
}
