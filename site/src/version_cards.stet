// A card for each version, with its preview, what's wrong with it, and how it's framed.
import icons { Icon }
import ./editor
import ./placing { Pan }
import ./plan { Plan }
import ./preview { Preview }
import ./version { Picture, Version }
import ./wording { cut_text, enlargement_text, size_text, stretch_text }
import ./zoom_limit { zoom_to_keep_region }

pub view VersionCards() {
  <section class="versions" aria-label="Versions">
    for plan in editor.plans key plan.version.id { <Card plan={plan}/> }
  </section>
}

view Card(plan: Plan) {
  version = plan.version
  is_selected = editor.is_selected(version.id)

  <article class="panel version-{version.id}" class.selected={is_selected}>
    <header>
      <h2>{version.name}</h2>
      <span class="muted">{size_text(version.delivery.extent())}</span>
    </header>
    <div class="summary">
      <button
        class="plain thumbnail"
        aria-label="Select {version.name}"
        aria-pressed={is_selected}
        on.click={editor.select(version.id)}
      >
        <Preview plan={plan}/>
      </button>
      <Checks plan={plan}/>
    </div>
    if is_selected { <Framing version={version}/> }
  </article>
}

view Checks(plan: Plan) {
  <ul class="checks">
    if plan.cut() is some(cut) {
      <li class="alarm">
        <Icon name={icons.triangle_alert}/>
        <div><p>{cut_text(cut)}</p><Rescue plan={plan}/></div>
      </li>
    } else if plan.shot.is_protecting {
      <li class="fine"><Icon name={icons.check}/><p>"Keeps the region"</p></li>
    }
    <li class={if plan.is_enlarged() { "caution" } else { "fine" }}>
      <Icon name={if plan.is_enlarged() { icons.triangle_alert } else { icons.check }}/>
      <p>{enlargement_text(plan)}</p>
    </li>
    <li class={if plan.stretch == :exact { "fine" } else { "note" }}>
      <Icon name={if plan.stretch == :exact { icons.check } else { icons.info }}/>
      <p>{stretch_text(plan.stretch)}</p>
    </li>
  </ul>
}

fn rescue(id: u8) {
  editor.select(id)
  editor.change(it => it.rescue(id))
}

view Rescue(plan: Plan) {
  match zoom_to_keep_region(plan.shot, plan.version) {
    some(zoom) => <button class="small primary" on.click={rescue(plan.version.id)}>
      if zoom == plan.shot.zoom { "Slide to keep it" } else { "Zoom out to {zoom}%" }
    </button>
    none => <p class="muted">"No zoom or move can keep it all."</p>
  }
}

view Framing(version: Version) {
  <div class="framing">
    <select
      aria-label="Picture shape"
      value={version.picture}
      on.change={editor.change_version(version.id, it => it.picture = value)}
    >
      for picture in Picture.all { <option value={picture.name}>{picture.label}</option> }
    </select>
    <button
      disabled={version.pan == Pan {}}
      on.click={editor.change_version(version.id, it => it.pan = Pan {})}
    >
      "Center"
    </button>
    <label>
      <input
        type="checkbox"
        role="switch"
        checked={version.is_opened_up}
        on.change={editor.change_version(version.id, it => it.is_opened_up = checked)}
      />
      "Open up to the whole recording"
    </label>
  </div>
}
