// The stage, with the choice of what it shows.
import icons { Icon }
import uploads { DropZone, FileButton }
import ./editor
import ./geometry { Raster }
import ./open_shot
import ./stage { Stage }
import ./still
import ./wording { size_text }

fn open_first(files: [File]) {
  if files.first() is some(file) { still.open(file, open_shot.id) }
}

pub view PicturePanel() {
  var is_unsqueezed = true

  <section class="panel picture-panel" aria-label="Picture">
    <header>
      <div class="segmented" role="group" aria-label="Show the picture">
        <button aria-pressed={@is_unsqueezed} on.click={@is_unsqueezed = true}>"Unsqueezed"</button>
        <button aria-pressed={not @is_unsqueezed} on.click={@is_unsqueezed = false}>
          "As recorded"
        </button>
      </div>
      <div class="row">
        if still.chosen is not none {
          <button class="ghost" on.click={still.close()}>"Remove the still"</button>
        }
        <FileButton class="ghost" accept="image/*" multiple={false} on.files={open_first(value)}>
          <Icon name={icons.image_plus}/>"Open a still"
        </FileButton>
      </div>
    </header>
    <DropZone class="still-target" on.files={open_first(value)}>
      <Stage is_unsqueezed={@is_unsqueezed}/>
    </DropZone>
    if still.chosen is some(chosen) and not open_shot.shot.has_shape_of(chosen.size) {
      <Misfit size={chosen.size}/>
    }
    <p class="hint">
      "Drag an outline to reframe it, or the white box to choose what must stay visible. Arrow keys work too."
    </p>
  </section>
}

view Misfit(size: Raster) {
  <div class="alert warning misfit">
    <p>
      "This still is {size_text(size.extent())}, which isn't the recording's shape, so it's shown stretched."
    </p>
    <button class="small" on.click={editor.change(it => it.set_recorded(size))}>
      "Make that the recorded size"
    </button>
  </div>
}
