// The zoom, and a gauge of how far each version can go.
import ./controls { Field }
import ./editor
import ./entries
import ./footage { percent }
import ./held_key
import ./open_shot
import ./shot { Percentage, Shot, Zoom, closest_zoom, widest_zoom }
import ./version { Version }
import ./wording { limit_text, short, zoom_verdict }
import ./zoom_limit { region_limit, shared_sharp_limit, sharp_limit, zoom_within }

const ticks: List<Zoom> = [50, 100, 200, 300, 400]

// How far along the gauge a zoom is, in percent. A limit that's off the gauge is drawn at its end.
fn along(zoom: Percentage) -> F64 {
  shown = zoom.clamp(widest_zoom, closest_zoom)
  percent((shown - widest_zoom).units, (closest_zoom - widest_zoom).units)
}

fn set_zoom(zoom: Zoom) { editor.change(it => it.shot.zoom = zoom) }

fn slide_to(whole_percent: Int) {
  zoom = Zoom.of(Percentage.units(whole_percent * 10)) else return
  open_shot.preview(it => it.shot.zoom = zoom)
}

pub view ZoomPanel() {
  (shot, versions) = (open_shot.shot, open_shot.alone.versions)
  limit = shared_sharp_limit(shot, versions)

  <section class="panel zoom" aria-label="Zoom and its limit">
    <header>
      <h2>"Zoom"</h2>
      if zoom_within(limit) is some(furthest) {
        <button class="small" disabled={shot.zoom == furthest} on.click={set_zoom(furthest)}>
          "Go to {furthest}%"
        </button>
      }
    </header>
    <p class="verdict" class.over={shot.zoom > limit}>{zoom_verdict(shot, versions)}</p>
    <div class="gauge">
      <div class="inline">
        <Field
          label="%"
          name="Zoom"
          text={short(shot.zoom)}
          reader={entries.zoom}
          on.enter={set_zoom(value)}
        />
      </div>
      <Slider zoom={shot.zoom}/>
      <small class="heading">"Sharp to"</small>
      for version in versions { <Lane shot={shot} version={version}/> }
      <div class="ticks" aria-hidden="true">
        for tick in ticks { <span style.left="{along(tick)}%">"{short(tick)}%"</span> }
      </div>
    </div>
    <ul class="legend">
      <li><i class="swatch sharp"></i>"Recorded pixels"</li>
      <li><i class="swatch enlarged"></i>"Invented pixels"</li>
      if shot.is_protecting {
        <li><i class="region-mark"></i>"Last zoom that has room for the region"</li>
      }
    </ul>
  </section>
}

// A slide that ends where it began sends no change, so any way of letting go commits too.
view Slider(zoom: Zoom) {
  // A change doesn't say which key made it.
  var stroke: KeyEvent? = none

  fn commit_change() {
    if @stroke.take() is some(pressed) { held_key.commit(pressed) } else { editor.commit() }
  }

  <input
    type="range"
    aria-label="Zoom slider"
    aria-valuetext="{short(zoom)}%"
    min={widest_zoom.units / 10}
    max={closest_zoom.units / 10}
    value={zoom.units / 10}
    on.keydown={@stroke = event}
    on.input={slide_to(value)}
    on.change={commit_change()}
    on.pointerup={editor.commit()}
    on.pointercancel={editor.commit()}
  />
}

view Lane(shot: Shot, version: Version) {
  (sharp, keeping) = (sharp_limit(shot, version), region_limit(shot, version))

  <div class="lane version-{version.id}" class.over={shot.zoom > sharp}>
    <span class="name">{version.name}</span>
    <div class="track enlarged">
      <div class="sharp" style.width="{along(sharp)}%"></div>
      if widest_zoom <= keeping <= closest_zoom {
        <i
          class="region-mark"
          role="img"
          tabindex="0"
          aria-label="{version.name} has room for the region up to {keeping}%"
          data-tip="Room for the region up to {keeping}%"
          style.left="{along(keeping)}%"
        ></i>
      }
      <i class="needle" style.left="{along(shot.zoom)}%"></i>
    </div>
    <span class="limit">{limit_text(sharp)}</span>
  </div>
}
