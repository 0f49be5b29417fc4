// The picture that stands for the footage, and boxes that are laid over it.
import ./geometry { Extent, Rect }
import ./shot { Shot }
import ./still

pub fn percent(part: Int, whole: Int) -> F64 { 100.0 * F64(part) / F64(whole) }

// Fills its parent with the whole recording.
pub view Footage(shot: Shot) {
  match still.chosen {
    some(chosen) => <img class="footage" file={chosen.file} alt="" draggable="false"/>
    none => <SamplePicture width={1000.0 * shot.unsqueezed_ratio()}/>
  }
}

// It's trimmed to the unsqueezed shape, so its sun is round wherever the proportions are true.
view SamplePicture(width: F64) {
  <svg class="footage" viewBox="0 0 {width} 1000" preserveAspectRatio="none" aria-hidden="true">
    <image
      href="/sample_picture.svg"
      width={width}
      height="1000"
      preserveAspectRatio="xMidYMid slice"
    />
  </svg>
}

// Covers `rect`, in a parent that stands for the whole of `within`.
pub view Overlay(rect: Rect, within: Extent, children: view(), ...div) {
  <div
    style.position="absolute"
    style.left="{percent(rect.across.start, within.width)}%"
    style.top="{percent(rect.down.start, within.height)}%"
    style.width="{percent(rect.across.length, within.width)}%"
    style.height="{percent(rect.down.length, within.height)}%"
    ...
  >
    children()
  </div>
}
