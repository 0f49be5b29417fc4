// The recorded picture, with an outline for what each version keeps.
import icons { Icon }
import ./dragging { Grip }
import ./editor
import ./footage { Footage, Overlay }
import ./geometry { Extent, Rect }
import ./grabbing
import ./plan { Plan }
import ./region { Corner }

pub view Stage(is_unsqueezed: Bool) {
  shot = editor.shot
  whole = shot.recorded.extent()

  <div class="stage-well">
    <div
      class="stage"
      style.--ratio={if is_unsqueezed { shot.unsqueezed_ratio() } else { shot.recorded.ratio() }}
      on.pointermove={grabbing.follow(event)}
      on.pointerup={grabbing.let_go(event)}
      on.pointercancel={grabbing.abandon()}
    >
      <Footage shot={shot}/>
      <Overlay class="shade" rect={editor.selected.crop} within={whole}></Overlay>
      <Overlay class="frame" rect={shot.frame()} within={whole}>
        <span class="caption">"Intended frame {shot.frame_aspect.text()}"</span>
      </Overlay>
      for row, plan in editor.plans key plan.version.id { <Outline plan={plan} row={row}/> }
      if shot.protected() is some(region) { <Region region={region} within={whole}/> }
    </div>
  </div>
}

// Where outlines overlap, a press takes the selected one, or else the smallest.
fn layer_of(plan: Plan) -> Int {
  if editor.is_selected(plan.version.id) { return editor.plans.size }

  editor.plans.count(other => other.crop.area() > plan.crop.area())
}

// Each tag has its own row, since outlines often share a corner.
view Outline(plan: Plan, row: Int) {
  (id, name) = (plan.version.id, plan.version.name)

  <Overlay
    class="outline version-{id}"
    class.selected={editor.is_selected(id)}
    rect={plan.crop}
    within={plan.shot.recorded.extent()}
  >
    <Handle
      grip={:crop(id)}
      class="body"
      style.z-index={layer_of(plan)}
      tabindex="-1"
      aria-label="Inside the {name} crop"
    ></Handle>
    <Handle
      grip={:crop(id)}
      class="tag"
      style.--row={row}
      aria-label="{name} crop"
      aria-pressed={editor.is_selected(id)}
      on.click={editor.select(id)}
    >
      if plan.cut() is not none { <Icon name={icons.triangle_alert}/> }
      {name}
    </Handle>
  </Overlay>
}

view Region(region: Rect, within: Extent) {
  <Overlay class="region" rect={region} within={within}>
    <Handle grip={:region} class="body" aria-label="Move the region">
      <span class="caption">"Keep visible"</span>
    </Handle>
    for corner in Corner.all {
      <Handle
        grip={:corner(corner)}
        class="corner {corner.name}"
        aria-label="Region's {corner.label} corner"
      ></Handle>
    }
  </Overlay>
}

// The empty pointermove makes it follow the pointer outside its own edges.
view Handle(grip: Grip, children: view(), ...button) {
  <button
    class="plain handle"
    on.pointerdown={grabbing.grab(grip, event)}
    on.pointermove={}
    on.keydown={grabbing.nudge(grip, event)}
    ...
  >
    children()
  </button>
}
