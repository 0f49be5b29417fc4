// A version as it would be delivered: its crop, scaled into its picture, between its bars.
import ./footage { Footage, Overlay, percent }
import ./plan { Plan }

pub view Preview(plan: Plan) {
  (shot, delivery, crop) = (plan.shot, plan.version.delivery, plan.crop)

  <div class="screen" style.--ratio={delivery.ratio()}>
    <Overlay class="picture" rect={plan.layout.place()} within={delivery.extent()}>
      <div
        class="recording"
        style.left="{percent(-crop.across.start, crop.across.length)}%"
        style.top="{percent(-crop.down.start, crop.down.length)}%"
        style.width="{percent(shot.recorded.width, crop.across.length)}%"
        style.height="{percent(shot.recorded.height, crop.down.length)}%"
      >
        <Footage shot={shot}/>
        if plan.cut() is not none {
          <Overlay class="cut-region" rect={shot.region} within={shot.recorded.extent()}></Overlay>
        }
      </div>
    </Overlay>
  </div>
}
