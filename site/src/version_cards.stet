// A card for each version, with its preview, what's wrong with it, and how it's framed.
import icons { Icon }
import ./editor
import ./open_shot
import ./placing { Pan }
import ./plan { Plan }
import ./preview { Preview }
import ./selection
import ./version { Picture, Version }
import ./version_dialog { VersionDialog }
import ./wording { cut_text, enlargement_text, size_text, stretch_text }
import ./zoom_limit { zoom_to_keep_region }

pub view VersionCards() {
  var is_adding = false
  var editing_id: u8? = none
  live next = open_shot.alone.new_version()
  live edited = open_shot.alone.versions.first_where(it => it.id == @editing_id)

  // If another tab takes away what a dialog is for, it mustn't open again by itself later.
  task close_stale_dialogs {
    restart on @next, @edited

    if @next is none { @is_adding = false }
    if @edited is none { @editing_id = none }
  }

  <section class="versions" aria-label="Versions" tabindex="-1">
    <p class="shared muted">
      "These versions, with their names, sizes, multiples and picture shapes, apply to every shot."
    </p>
    for plan in open_shot.plans key plan.version.id {
      <Card plan={plan} on.revise={@editing_id = plan.version.id}/>
    }
    <button class="add" disabled={@next is none} on.click={@is_adding = true}>
      <Icon name={icons.plus}/>"Add a version"
    </button>
    if @is_adding and @next is some(version) {
      <VersionDialog key="new" title="New version" version={version} on.close={@is_adding = false}/>
    }
    if @edited is some(version) {
      <VersionDialog
        key={version.id}
        title="Edit version"
        version={version}
        on.close={@editing_id = none}
      />
    }
  </section>
}

view Card(plan: Plan, on.revise) {
  version = plan.version
  is_selected = selection.is_selected(version.id)

  <article class="panel version-{version.id}" class.selected={is_selected}>
    <Heading version={version} on.revise={on.revise()}/>
    <div class="summary">
      <button
        class="plain thumbnail"
        aria-label="Select {version.name}"
        aria-pressed={is_selected}
        on.click={selection.select(version.id)}
      >
        <Preview plan={plan}/>
      </button>
      <Checks plan={plan}/>
    </div>
    if is_selected { <FramingControls version={version}/> }
  </article>
}

view Heading(version: Version, on.revise) {
  <header>
    <h2>{version.name}</h2>
    <span class="muted">{size_text(version.delivery.extent())}</span>
    <button
      class="ghost icon small"
      aria-label="Edit {version.name}"
      data-tip="Name, size and multiple"
      on.click={on.revise()}
    >
      <Icon name={icons.pencil}/>
    </button>
    <button
      class="ghost icon small"
      aria-label="Remove {version.name}"
      data-tip="Remove from every shot"
      disabled={open_shot.plans.size == 1}
      on.click={editor.change(it => it.remove(version.id))}
    >
      <Icon name={icons.trash_2}/>
    </button>
  </header>
}

view Checks(plan: Plan) {
  <ul class="checks">
    if plan.cut() is some(cut) {
      <li class="alarm">
        <Icon name={icons.triangle_alert}/>
        <div>
          <p>
            if plan.misses_region() { "Misses the whole region" } else { {cut_text(cut)} }
          </p>
          <Rescue plan={plan}/>
        </div>
      </li>
    } else if plan.shot.is_protecting {
      <li class="fine"><Icon name={icons.check}/><p>"Keeps the region"</p></li>
    }
    <li class={if plan.is_enlarged() { "caution" } else { "fine" }}>
      <Icon name={if plan.is_enlarged() { icons.triangle_alert } else { icons.check }}/>
      <p>{enlargement_text(plan)}</p>
    </li>
    <li class={if plan.stretch == :exact { "fine" } else { "note" }}>
      <Icon name={if plan.stretch == :exact { icons.check } else { icons.info }}/>
      <p>{stretch_text(plan.stretch)}</p>
    </li>
  </ul>
}

fn rescue(id: u8) {
  selection.select(id)
  editor.change(it => it.rescue(id))
}

view Rescue(plan: Plan) {
  match zoom_to_keep_region(plan.shot, plan.version) {
    some(zoom) => <button class="small primary" on.click={rescue(plan.version.id)}>
      if zoom == plan.shot.zoom { "Slide to keep it" } else { "Zoom out to {zoom}%" }
    </button>
    none => <p class="muted">"No zoom or move can keep it all."</p>
  }
}

view FramingControls(version: Version) {
  <div class="framing">
    <small class="muted">"Picture shape, in every shot"</small>
    <small class="muted">"This shot"</small>
    <select
      aria-label="Picture shape"
      value={version.picture}
      on.change={editor.change_version(version.id, it => it.picture = value)}
    >
      for picture in Picture.all { <option value={picture.name}>{picture.label}</option> }
    </select>
    <button
      disabled={version.pan == Pan {}}
      on.click={editor.change_version(version.id, it => it.pan = Pan {})}
    >
      "Center"
    </button>
    <label>
      <input
        type="checkbox"
        role="switch"
        checked={version.is_opened_up}
        on.change={editor.change_version(version.id, it => it.is_opened_up = checked)}
      />
      "Open up to the whole recording"
    </label>
  </div>
}
