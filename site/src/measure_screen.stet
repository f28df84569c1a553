// The public form, which walks a householder through measuring, a page at a time.
import icons { Icon }
import router
import ../../share/doubts { doubts }
import ../../share/readings { Direction, Line }
import ./figures { TapesFigure }
import ./layout { Shell }
import ./parts { DoubtNote, Letter, MillimetreField }
import ./send_step { SendStep }
import ./sheet
import ./step_page { StepPage }
import ./steps { Step, step_for }

view MeasureScreen(step: Step = :prepare) at "/" in Shell {
  <title>"{step.short_title} · Measure for a New Pane"</title>
  <main class="flow">
    <Contents current={step}/>
    match step {
      :prepare => <StepPage step={step}><PrepareStep/></StepPage>
      :widths => <ReadingsStep direction={:width}/>
      :heights => <ReadingsStep direction={:height}/>
      :diagonals => <ReadingsStep direction={:diagonal}/>
      :send => <SendStep/>
    }
  </main>
}

view Contents(current: Step) {
  <ol class="contents" aria-label="Steps">
    for step in Step.all {
      <li>
        <a href={step.address()} aria-current={if step == current { "step" }}>
          <b aria-hidden="true">{step.number()}</b>
          <span>{step.short_title}</span>
        </a>
      </li>
    }
  </ol>
}

view PrepareStep() {
  <p class="lede">
    "A pane that's a whisker too big won't go in, so it pays to measure well. You'll take eight readings, which is about ten minutes' work with a steel tape."
  </p>
  <ol class="instructions">
    <li>"Put on thick gloves and eye protection. Broken glass can drop without warning."</li>
    <li>
      "Wherever you measure, clear away the putty or the bead until you can see the step that the glass sits in. That step is the "
      <dfn>"rebate"</dfn>
      " (Fig. 1)."
    </li>
    <li>
      "Measure right into the rebate, in millimetres (Fig. 2). Take nothing off: the glazier does that."
    </li>
    <li>"Stay on the same side of the window throughout, so that left and right don't swap."</li>
    <li>"Send your readings. The glazier checks them, and tells you if one needs taking again."</li>
  </ol>
  <div class="row">
    <a class="button primary" href={Step.widths.address()}>
      "Start measuring"
      <Icon name={icons.arrow_right}/>
    </a>
    <small class="muted">"You only need to sign in when you send it."</small>
  </div>
}

table advice(direction: Direction) -> Str {
  :width    => "Keep the tape level and taut, from the back of one rebate to the back of the other. Old frames bow, so measure each place afresh."
  :height   => "Stand the end of the tape in the bottom rebate, and read it at the top. Brush out any grit first, since it collects at the sill."
  :diagonal => "Push the tape right into each corner, with a helper if you have one. These two show whether the opening leans."
}

view ReadingsStep(direction: Direction) {
  live step = step_for(direction)

  // The sheet already has the readings. Passing the form has it stop at a field with a problem.
  fn go_on(_lengths: List<Text>) { router.push(@step.next().address()) }

  <form class="readings" data-never-store="" on.submit={go_on(form)}>
    <StepPage step={@step}>
      <p class="lede">{advice(direction)}</p>
      <div class="reading-fields">
        <TapesFigure direction={direction}/>
        <div class="stack">
          for line in direction.lines() { <ReadingField line={line}/> }
        </div>
      </div>
      <div class="stack" role="status">
        for doubt in doubts(sheet.entered) if doubt.line.direction == direction {
          <DoubtNote doubt={doubt}>
            "Measure it again. If you get the same, leave it as it is."
          </DoubtNote>
        }
      </div>
      view ending() {
        <footer class="row">
          <a class="button ghost" href={@step.previous().address()}>"Back"</a>
          <button class="primary">
            "Next: {@step.next().short_title.lower_ascii()}"
            <Icon name={icons.arrow_right}/>
          </button>
        </footer>
      }
    </StepPage>
  </form>
}

const length_hint = "Enter whole millimetres, from 100 to 5000. For 60.5 cm, type 605."

// The sheet alone says what's a reading, since a form would take some spellings that it doesn't.
view ReadingField(line: Line) {
  <MillimetreField
    label={line.title}
    id="reading-{line.name}"
    name="lengths"
    value={sheet.kept.value.text_for(line)}
    form-problem={if not sheet.entered.has(line) { length_hint }}
    on.input={sheet.kept.change(it => it.typed[line.name] = value)}
  >
    <Letter line={line}/>
  </MillimetreField>
}
