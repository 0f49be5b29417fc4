// The recorded picture, with an outline for what each version keeps.
import icons { Icon }
import ./dragging { Grip }
import ./footage { Footage, Overlay, percent }
import ./geometry { Extent, Rect }
import ./grabbing
import ./open_shot
import ./plan { Plan }
import ./region { Corner }
import ./selection

pub view Stage(is_unsqueezed: Bool) {
  shot = open_shot.shot
  whole = shot.recorded.extent()

  <div class="stage-well" style.--rulers={open_shot.plans.size}>
    <div
      class="stage"
      style.--ratio={if is_unsqueezed { shot.unsqueezed_ratio() } else { shot.recorded.ratio() }}
      on.pointermove={grabbing.follow(event)}
      on.pointerup={grabbing.let_go(event)}
      on.pointercancel={grabbing.abandon()}
    >
      <div class="gate">
        <Footage shot={shot}/>
        <Overlay class="shade" rect={selection.plan.crop} within={whole}></Overlay>
      </div>
      <Overlay class="frame" rect={shot.frame()} within={whole}>
        <span class="caption">"Intended frame {shot.frame_aspect.text()}"</span>
      </Overlay>
      for plan in open_shot.plans key plan.version.id { <Outline plan={plan}/> }
      if shot.protected() is some(region) { <Region region={region} within={whole}/> }
      <div class="rulers">
        for plan in open_shot.plans key plan.version.id { <Ruler plan={plan}/> }
      </div>
    </div>
  </div>
}

// Where outlines overlap, a press takes the selected one, or else the smallest.
fn layer_of(plan: Plan) -> Int {
  if selection.is_selected(plan.version.id) { return open_shot.plans.size }

  open_shot.plans.count(other => other.crop.area() > plan.crop.area())
}

view Outline(plan: Plan) {
  id = plan.version.id

  <Overlay
    class="outline version-{id}"
    class.selected={selection.is_selected(id)}
    rect={plan.crop}
    within={plan.shot.recorded.extent()}
  >
    <Handle
      grip={:crop(id)}
      class="body"
      style.z-index={layer_of(plan)}
      tabindex="-1"
      aria-label="Inside the {plan.version.name} crop"
    ></Handle>
  </Overlay>
}

// A bar under the picture, as wide as its crop. Names on the outlines would cover each other.
// It's placed by its share of the spare width, so that a long name can't push it off the stage.
view Ruler(plan: Plan) {
  (id, span, side) = (plan.version.id, plan.crop.across, plan.shot.recorded.width)

  <Handle
    grip={:crop(id)}
    class="ruler version-{id}"
    style.width="{percent(span.length, side)}%"
    style.--along="{percent(span.start, max(side - span.length, 1))}%"
    aria-label="{plan.version.name} crop"
    aria-pressed={selection.is_selected(id)}
    on.click={selection.select(id)}
  >
    if plan.cut() is not none { <Icon name={icons.triangle_alert}/> }
    {plan.version.name}
  </Handle>
}

view Region(region: Rect, within: Extent) {
  <Overlay class="region" rect={region} within={within}>
    <Handle grip={:region} class="body" aria-label="Move the region">
      <span class="caption">"Keep visible"</span>
    </Handle>
    for corner in Corner.all {
      <Handle
        grip={:corner(corner)}
        class="corner {corner.name}"
        aria-label="Region's {corner.label} corner"
      ></Handle>
    }
  </Overlay>
}

// The empty pointermove makes it follow the pointer outside its own edges.
view Handle(grip: Grip, children: view(), ...button) {
  <button
    class="plain handle"
    on.pointerdown={grabbing.grab(grip, event)}
    on.pointermove={}
    on.keydown={grabbing.nudge(grip, event)}
    ...
  >
    children()
  </button>
}
