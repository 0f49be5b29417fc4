// The fields that describe the open shot, and the ratio that every shot shares.
import widgets/toasts
import ./aspect { Aspect }
import ./cameras { Camera, camera_for }
import ./controls { Field, MultipleOptions }
import ./editor
import ./entries
import ./geometry { Raster, Rect }
import ./open_shot
import ./region { trimmed }
import ./shot { Shot, Squeeze }
import ./wording { short }

const usual_squeezes: List<Squeeze> = [1, 1.33, 1.5, 1.8, 2]

const usual_aspects = [
  aspect.scope,
  Aspect { across: 2, down: 1 },
  Aspect { across: 1850, down: 1000 },
  Aspect { across: 16, down: 9 },
  Aspect { across: 4, down: 3 },
]

pub view ShotPanel() {
  <section class="panel shot" aria-label="Shot">
    <RecordingFields shot={open_shot.shot}/>
    <LensFields shot={open_shot.shot}/>
    <FrameFields shot={open_shot.shot}/>
    <RegionFields shot={open_shot.shot}/>
  </section>
}

fn set_recorded(size: Raster) { editor.change(it => it.set_recorded(size)) }

view RecordingFields(shot: Shot) {
  recorded = shot.recorded

  <section>
    <h2>"Recording"</h2>
    <select
      aria-label="Camera"
      value={camera_for(recorded)}
      on.change={if value is some(camera) { set_recorded(camera.recorded()) }}
    >
      <option value="" disabled>"Another size"</option>
      for camera in Camera.all { <option value={camera.name}>{camera.label}</option> }
    </select>
    <div class="fields">
      <Field
        label="Width"
        name="Recorded width"
        text="{recorded.width}"
        reader={entries.side}
        on.enter={set_recorded(Raster { ..recorded, width: value })}
      />
      <Field
        label="Height"
        name="Recorded height"
        text="{recorded.height}"
        reader={entries.side}
        on.enter={set_recorded(Raster { ..recorded, height: value })}
      />
    </div>
    <label class="inline">
      "Crop in multiples of"
      <select
        value={shot.crop_multiple}
        on.change={editor.change(it => it.shot.crop_multiple = value)}
      >
        <MultipleOptions in_use={shot.crop_multiple}/>
      </select>
    </label>
  </section>
}

fn set_squeeze(squeeze: Squeeze) { editor.change(it => it.shot.squeeze = squeeze) }

view LensFields(shot: Shot) {
  <section>
    <h2>"Lens"</h2>
    <div class="inline">
      <Field
        label="Squeeze"
        name="Squeeze"
        text={short(shot.squeeze)}
        reader={entries.squeeze}
        on.enter={set_squeeze(value)}
      />
    </div>
    <div class="segmented" role="group" aria-label="Usual squeezes">
      for squeeze in usual_squeezes {
        <button aria-pressed={squeeze == shot.squeeze} on.click={set_squeeze(squeeze)}>
          if squeeze == 1 { "None" } else { "{short(squeeze)}×" }
        </button>
      }
    </div>
  </section>
}

fn set_aspect(chosen: Aspect) { editor.change(it => it.shot.frame_aspect = chosen) }

view FrameFields(shot: Shot) {
  <section>
    <h2>"Intended frame"</h2>
    <div class="fields">
      <Field
        label="Ratio"
        name="Ratio"
        inputmode="text"
        text={shot.frame_aspect.text()}
        reader={entries.ratio}
        on.enter={set_aspect(value)}
      />
      <Field
        label="Size, % of largest"
        name="Frame size"
        text={short(shot.frame_coverage)}
        reader={entries.coverage}
        on.enter={editor.change(it => it.shot.frame_coverage = value)}
      />
    </div>
    <div class="segmented" role="group" aria-label="Usual ratios">
      for usual in usual_aspects key usual.text() {
        <button aria-pressed={usual == shot.frame_aspect} on.click={set_aspect(usual)}>
          {usual.text()}
        </button>
      }
    </div>
    <small class="muted">"The ratio applies to every shot. The size is this shot's own."</small>
  </section>
}

fn enter_region(entered: Rect) {
  inside = trimmed(entered, open_shot.shot.recorded)
  editor.change(it => it.shot.region = inside)
  if inside != entered {
    toasts.show("The region was trimmed to stay inside the recording.")
  }
}

view RegionFields(shot: Shot) {
  (x, y) = (shot.region.across.start, shot.region.down.start)
  (width, height) = (shot.region.across.length, shot.region.down.length)

  <section>
    <header>
      <h2>"Protected region"</h2>
      <input
        type="checkbox"
        role="switch"
        aria-label="Protect a region"
        checked={shot.is_protecting}
        on.change={editor.change(it => it.shot.is_protecting = checked)}
      />
    </header>
    <fieldset class="fields" aria-label="Protected region" disabled={not shot.is_protecting}>
      <Field
        label="Left"
        name="Region left"
        text="{x}"
        reader={entries.offset}
        on.enter={enter_region(Rect(value, y, width, height))}
      />
      <Field
        label="Top"
        name="Region top"
        text="{y}"
        reader={entries.offset}
        on.enter={enter_region(Rect(x, value, width, height))}
      />
      <Field
        label="Width"
        name="Region width"
        text="{width}"
        reader={entries.length}
        on.enter={enter_region(Rect(x, y, value, height))}
      />
      <Field
        label="Height"
        name="Region height"
        text="{height}"
        reader={entries.length}
        on.enter={enter_region(Rect(x, y, width, value))}
      />
    </fieldset>
    <small class="muted">"In recorded pixels, from the top left."</small>
  </section>
}
