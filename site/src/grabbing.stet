// The pointer and the arrow keys on the stage.
import ./dragging { Grip, drag }
import ./editor
import ./geometry { most_pixels }
import ./held_key
import ./open_shot
import ./selection

// With Shift, an arrow key moves this many times as far.
const stride = 20

// A press is a click until the pointer is this many screen pixels from where it went down.
const drag_distance = 4.0
const finger_drag_distance = 8.0

data Hold {
  shot_id: Text,
  grip: Grip,
  pointer: Int,
  from_x: F64,
  from_y: F64,
  is_drag: Bool = false,
}

var hold: Hold? = none

pub live is_holding = @hold is not none

// A button that's let go in another window is never reported.
task watch_window {
  loop {
    await Window.wait_for(["blur"])
    abandon()
  }
}

pub fn grab(grip: Grip, event: PointerEvent) {
  if event.button != 0 or @is_holding { return }

  if grip is :crop(id) { selection.select(id) }
  @hold = Hold {
    shot_id: open_shot.id,
    grip,
    pointer: event.id,
    from_x: event.client_x,
    from_y: event.client_y,
  }
}

// The event has to be the stage's own, since its size gives the scale.
pub fn follow(event: PointerEvent) {
  held = @hold else return
  if event.id != held.pointer or open_shot.id != held.shot_id { return }

  (x, y) = (event.client_x - held.from_x, event.client_y - held.from_y)
  if not held.is_drag {
    if x.hypot(y) < (if event.touch { finger_drag_distance } else { drag_distance }) { return }
    @hold = Hold { ..held, is_drag: true }
  }

  recorded = open_shot.shot.recorded
  across = in_pixels(x / event.width, recorded.width)
  down = in_pixels(y / event.height, recorded.height)
  open_shot.preview(it => drag(edit it, held.grip, across, down))
}

fn in_pixels(share: F64, side: Int) -> i32 {
  i32((share * F64(side)).round().to_int_clamped(-most_pixels, most_pixels))
}

pub fn let_go(event: PointerEvent) {
  if @hold?.pointer != event.id { return }

  @hold = none
  editor.commit()
}

// Puts back whatever is held.
pub fn abandon() {
  if not @is_holding { return }

  @hold = none
  open_shot.drop_draft()
}

pub fn nudge(grip: Grip, event: KeyEvent) {
  if @is_holding or event.ctrl or event.alt or event.meta { return }

  step: i32 = i32(open_shot.shot.crop_multiple * (if event.shift { stride } else { 1 }))
  (across, down): (i32, i32) = match event.key {
    "ArrowLeft" => (-step, 0)
    "ArrowRight" => (step, 0)
    "ArrowUp" => (0, -step)
    "ArrowDown" => (0, step)
    else => return
  }

  event.prevent_default()
  if grip is :crop(id) { selection.select(id) }
  open_shot.preview(it => drag(edit it, grip, across, down))
  held_key.commit(event)
}
