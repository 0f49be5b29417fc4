// A still from the editor's own footage, in place of the sample picture. It never leaves the
// browser, and isn't saved.
import browser
import widgets/toasts
import ./geometry { Raster, Side }
import ./open_shot

pub data Still { file: File, size: Raster }

// A removed shot's still is kept, since an Undo may bring the shot back.
var by_shot = Map<Text, Still>()

pub live chosen: Still? = @by_shot.get(open_shot.id)

// She may have opened another shot by the time that the file has been read.
pub action open(file: File, shot_id: Text) {
  restart if running for shot_id

  opened = await read_still(file) else {
    toasts.show(
      "That couldn't be opened. Try a JPEG or a PNG of 16 to 20,000 pixels a side.",
      kind: :error,
    )
    return
  }

  @by_shot[shot_id] = opened
}

// A browser reads a chosen file from the disk each time that it's shown, and refuses once it has
// changed. So a still has its own copy of the bytes.
fn read_still(chosen_file: File) -> Still? {
  bytes = try await Files.read_bytes(chosen_file)
  file = Files.from_bytes(Files.name(chosen_file), Files.content_type(chosen_file), bytes)
  Still { file, size: try await size_of(file) }
}

fn size_of(file: File) -> Raster? {
  bitmap = await window.create_image_bitmap(file) catch _ { return none }
  (width, height) = (bitmap.width, bitmap.height)
  bitmap.close()
  Raster { width: try Side.of(width), height: try Side.of(height) }
}

pub fn close() {
  open.stop_for(open_shot.id)
  _ = @by_shot.swap_remove(open_shot.id)
}
