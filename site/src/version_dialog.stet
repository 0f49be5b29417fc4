// The dialog that adds a version, or changes its name and size.
import widgets/dialog { Dialog }
import ./controls { MultipleOptions }
import ./editor
import ./open_shot
import ./selection
import ./version { Version }
import ./version_form { Form, Preset }

// `version` has to follow the scene, which another tab may change while the dialog is open.
pub view VersionDialog(title: Str, version: Version, on.close) {
  var entries = Form.of(version)
  var followed = Form.of(version)
  var advice = ""

  task follow_other_tabs {
    restart on version

    @entries.follow(@followed, Form.of(version))
    @followed = Form.of(version)
  }

  fn save() {
    edited = @entries.applied_to(version, open_shot.alone.versions) catch mistake {
      @advice = mistake.advice
      return
    }

    editor.change(it => it.put(edited))
    selection.select(edited.id)
    on.close()
  }

  <Dialog aria-label={title} on.close={on.close()}>
    <form on.submit={save()} on.input={@advice = ""}>
      <h2>{title}</h2>
      <p class="muted">"This applies to every shot."</p>
      <label>
        "Usual sizes"
        <select
          value={@entries.preset()}
          on.change={if value is some(preset) { @entries.take_size(preset) }}
        >
          <option value="" disabled>"Another size"</option>
          for preset in Preset.all {
            <option value={preset.name}>"{preset.label}, {preset.width} × {preset.height}"</option>
          }
        </select>
      </label>
      <label>"Name" <input autocomplete="off" value={edit @entries.name}/></label>
      <div class="fields">
        <label>"Delivery width" <input inputmode="numeric" value={edit @entries.width}/></label>
        <label>"Delivery height" <input inputmode="numeric" value={edit @entries.height}/></label>
      </div>
      <label>
        "Picture and bars in multiples of"
        <select value={edit @entries.multiple}><MultipleOptions in_use={version.multiple}/></select>
      </label>
      if not @advice.is_empty() { <p class="alert danger" role="alert">{@advice}</p> }
      <footer>
        <button type="button" on.click={on.close()}>"Cancel"</button>
        <button class="primary">"Save"</button>
      </footer>
    </form>
  </Dialog>
}
