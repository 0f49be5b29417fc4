// The page's title, and the buttons that act on the whole scene.
import icons { Icon }
import ./commands
import ./earlier_menu { EarlierScenes }
import ./editor
import ./scene
import ./sharing
import ./store

pub view Masthead() {
  <header class="masthead">
    <hgroup>
      <h1>"One Picture, Many Frames"</h1>
      <p>"Unsqueeze, crop and scale each shot to every delivery, to the pixel."</p>
    </hgroup>
    <div class="row">
      <span class="unsaved" role="status">
        if store.is_unsaved { <span class="badge danger">"Not saved"</span> }
      </span>
      <button
        class="ghost icon"
        aria-label="Undo"
        data-tip="Undo"
        disabled={not editor.can_undo}
        on.click={editor.undo()}
      >
        <Icon name={icons.undo_2}/>
      </button>
      <button
        class="ghost icon"
        aria-label="Redo"
        data-tip="Redo"
        disabled={not editor.can_redo}
        on.click={editor.redo()}
      >
        <Icon name={icons.redo_2}/>
      </button>
      <EarlierScenes/>
      <button
        class="ghost"
        disabled={store.plain_scene == scene.sample}
        on.click={commands.start_over()}
      >
        "Start over"
      </button>
      <button on.click={sharing.copy_link()}><Icon name={icons.link}/>"Copy link"</button>
    </div>
  </header>
}
