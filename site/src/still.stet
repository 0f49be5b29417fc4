// A still from the editor's own footage, in place of the sample scene. It never leaves the browser,
// and isn't saved.
import browser
import widgets/toasts
import ./geometry { Raster, Side }

pub data Still { file: File, size: Raster }

pub var chosen: Still? = none

pub action open(file: File) {
  restart if running

  size = await size_of(file) else {
    toasts.show(
      "That couldn't be opened. Try a JPEG or a PNG of 16 to 20,000 pixels a side.",
      kind: :error,
    )
    return
  }

  @chosen = Still { file, size }
}

fn size_of(file: File) -> Raster? {
  bitmap = await window.create_image_bitmap(file) catch _ { return none }
  (width, height) = (bitmap.width, bitmap.height)
  bitmap.close()
  Raster { width: try Side.of(width), height: try Side.of(height) }
}

pub fn close() {
  open.stop()
  @chosen = none
}
