// The working for the selected version, from the recording to the delivery.
import extra/code_view { Code }
import widgets/tabs
import ./open_shot
import ./selection
import ./steps { Step, ffmpeg_filter, steps_of }

pub view Working() {
  plan = selection.plan

  <section class="panel working version-{plan.version.id}" aria-label="The working">
    <header>
      <h2>"The working"</h2>
      <tabs.Tabs
        id="working"
        aria-label="Version"
        items={open_shot.alone.versions.map(it => it.id)}
        selected={plan.version.id}
        on.select={selection.select(value)}
      >
        view label(id) { {open_shot.alone.version(id)?.name else ""} }
      </tabs.Tabs>
    </header>
    <tabs.Panel id="working">
      <ol class="steps">
        for step in steps_of(plan) { <StepCard step={step}/> }
      </ol>
      <Code
        text={ffmpeg_filter(plan)}
        title="As an FFmpeg filter"
        line_numbers={false}
        wrap={true}
      />
      if plan.has_odd_picture_or_bar() {
        <p class="alert warning">
          "FFmpeg may round an odd picture or bar. A multiple of 2 avoids that."
        </p>
      }
    </tabs.Panel>
  </section>
}

view StepCard(step: Step) {
  <li class="step">
    <h3>{step.title}</h3>
    <p class="outcome">{step.outcome}</p>
    for i, sum in step.sums key i { <p>{sum}</p> }
    for i, note in step.notes key i { <p class="muted">{note}</p> }
  </li>
}
