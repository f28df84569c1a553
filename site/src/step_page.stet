// The layout of one page of the form.
import router
import ../../share/readings { Line }
import ./drawing { Drawing }
import ./figures { RebateFigure, TapeFigure }
import ./parts { Plate }
import ./sheet
import ./steps { Step, step_for }

// On a phone the drawing comes before `ending`, since nobody looks below the button that goes on.
pub view StepPage(step: Step, children: view(), ending: view()) {
  <div class="spread">
    <div class="stack">
      <hgroup>
        <p class="eyebrow">"Measure for a new pane · Step {step.number()} of {Step.all.size}"</p>
        <h1>{step.title}</h1>
      </hgroup>
      children()
    </div>
    if step is :prepare {
      <div class="stack"><RebateFigure/><TapeFigure/></div>
    } else {
      <OpeningSoFar step={step}/>
      <div class="stack">ending()</div>
    }
  </div>
}

view OpeningSoFar(step: Step) {
  <Plate
    number={6}
    caption="Your opening, drawn as you measure. A hand points at any reading that disagrees with the rest."
  >
    <Drawing
      entered={sheet.entered}
      active={Line.all.filter(line => step_for(line.direction) == step)}
      on.pick={go_to(value)}
    />
  </Plate>
}

fn go_to(line: Line) {
  router.push(step_for(line.direction).address())
  Window.focus("reading-{line.name}")
}
