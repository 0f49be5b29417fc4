// The scene's shots, with what's wrong in each, and the controls that change the list.
import browser
import icons { Icon }
import extra/sortable { Sortable }
import widgets/list_keys
import ./commands
import ./controls { Field }
import ./entries
import ./lineup { Listing, listing_of, listings }
import ./open_shot
import ./scene { most_shots }
import ./store

pub view ShotList() {
  live rows = listings(store.scene)

  task follow_open_shot {
    restart on open_shot.index, @rows[open_shot.index]

    await next_draw()
    reveal_open_row()
  }

  <section class="panel shots" aria-label="Scene">
    <header>
      <h2>"Shots " <span class="muted">"{open_shot.index + 1} of {@rows.size}"</span></h2>
      <button
        class="small"
        disabled={@rows.size == most_shots}
        on.click={commands.duplicate_shot()}
      >
        <Icon name={icons.plus}/>"Add a shot"
      </button>
    </header>
    <div id="shots" style.--count={@rows.size}>
      <Sortable
        items={@rows}
        id={it => it.id}
        name={it => it.name}
        label="Shots"
        by_handle_only={true}
        on.move={commands.move_shot(value.from.index, value.to.index)}
      >
        view row(listing) { <Row saved={listing}/> }
      </Sortable>
    </div>
    <OpenShotControls index={open_shot.index} count={@rows.size}/>
    <button
      class="small"
      data-tip="Slide to keep the region, in every version of every shot"
      disabled={commands.slidable_crops == 0}
      on.click={commands.slide_all()}
    >
      "Slide all"
    </button>
  </section>
}

view OpenShotControls(index: Size, count: Size) {
  var removals = 0

  // Stet drops the rest of a double click or tap once another control is in the place of the first.
  // So each removal brings a new bin, which takes over the focus.
  fn remove() {
    commands.remove_shot()
    @removals += 1
    Window.focus("shot-bin")
  }

  <div class="controls inline">
    <Field
      key={open_shot.id}
      label="Name"
      name="Shot name"
      inputmode="text"
      text={open_shot.name}
      reader={entries.name}
      on.enter={commands.rename_shot(value)}
    />
    <button
      class="ghost icon small"
      aria-label="Move the shot earlier"
      data-tip="Move earlier"
      disabled={index == 0}
      on.click={commands.move_shot(index, index - 1)}
    >
      <Icon name={icons.arrow_up}/>
    </button>
    <button
      class="ghost icon small"
      aria-label="Move the shot later"
      data-tip="Move later"
      disabled={index == count - 1}
      on.click={commands.move_shot(index, index + 1)}
    >
      <Icon name={icons.arrow_down}/>
    </button>
    <button
      key={@removals}
      id="shot-bin"
      class="ghost icon small"
      aria-label="Remove the shot"
      data-tip="Remove"
      disabled={count == 1}
      on.click={remove()}
    >
      <Icon name={icons.trash_2}/>
    </button>
  </div>
}

// Only the list scrolls. Scrolling the row into view could take the picture out of it.
fn reveal_open_row() {
  list = document.query_selector("#shots") else return
  row = list.query_selector("li:has([aria-current=true])") else return
  (view, place) = (list.get_bounding_client_rect(), row.get_bounding_client_rect())
  list.scroll_by(top: min(place.top - view.top, max(place.bottom - view.bottom, 0.0)))
}

// Tab stops at the open shot alone, and the arrow keys open the others.
fn open_by_key(event: KeyEvent) {
  move = list_keys.move_for(event.key, :column) else return
  if event.ctrl or event.alt or event.meta { return }

  event.prevent_default()
  shots = store.scene.shots
  index = list_keys.item_after(move, open_shot.index, shots.size, :stop, _ => true) else return
  open_shot.go_to(shots[index].id)
  Window.focus_match("#shots .opener", index)
}

// The open shot's row follows a drag, which costs the other rows nothing.
view Row(saved: Listing) {
  live is_open = saved.id == open_shot.id
  live shown = if @is_open { listing_of(open_shot.alone, saved.id, saved.name) } else { saved }

  <button
    class="plain opener"
    aria-current={@is_open}
    tabindex={if @is_open { 0 } else { -1 }}
    on.click={open_shot.go_to(saved.id)}
    on.keydown={open_by_key(event)}
  >
    <strong>{saved.name}</strong>
    if not @shown.cutting.is_empty() {
      <small class="alarm">"Cuts the region: {@shown.cutting.join(", ")}"</small>
    }
    if not @shown.enlarged.is_empty() {
      <small class="caution">"Enlarged: {@shown.enlarged.join(", ")}"</small>
    }
    if @shown.cutting.is_empty() and @shown.enlarged.is_empty() {
      <small class="muted">"Nothing cut or enlarged"</small>
    }
  </button>
}
