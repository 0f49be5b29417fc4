// The recorded picture, with an outline for what each version keeps.
import icons { Icon }
import ./editor
import ./footage { Footage, Overlay, seen_ratio }
import ./plan { Plan }

pub view Stage() {
  shot = editor.shot
  whole = shot.recorded.extent()

  <div class="stage-well">
    <div class="stage" style.--ratio={seen_ratio(shot)}>
      <Footage shot={shot}/>
      <Overlay class="shade" rect={editor.selected.crop} within={whole}></Overlay>
      <Overlay class="frame" rect={shot.frame()} within={whole}>
        <span class="caption">"Intended frame {shot.frame_aspect.text()}"</span>
      </Overlay>
      for row, plan in editor.plans key plan.version.id { <Outline plan={plan} row={row}/> }
      if shot.protected() is some(region) {
        <Overlay class="region" rect={region} within={whole}>
          <span class="caption">"Keep visible"</span>
        </Overlay>
      }
    </div>
  </div>
}

// Each tag has its own row, since outlines often share a corner.
view Outline(plan: Plan, row: Int) {
  id = plan.version.id

  <Overlay
    class="outline version-{id}"
    class.selected={editor.is_selected(id)}
    rect={plan.crop}
    within={plan.shot.recorded.extent()}
  >
    <button
      class="plain tag"
      style.--row={row}
      aria-label="{plan.version.name} crop"
      aria-pressed={editor.is_selected(id)}
      on.click={editor.select(id)}
    >
      if plan.cut() is not none { <Icon name={icons.triangle_alert}/> }
      {plan.version.name}
    </button>
  </Overlay>
}
