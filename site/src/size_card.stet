// The cutting size, how it was reached, the glass, and the buttons that settle them.
import icons { Icon }
import widgets/dialog
import ../../share/cutting { Clearance, Cutting, propose, tightest_height, tightest_width }
import ../../share/details { Details, GlassKind, Place }
import ../../share/doubts { doubts }
import ../../share/lean { advise, may_bind }
import ../../share/readings { Direction, Readings }
import ../../share/stock { Stock, glass_title, usual_glass }
import ../../src/bench
import ../../src/bench { Job }
import ./decisions { deciding_on_job }
import ./parts { MillimetreField }

// What a choice of glass was made for. If the customer changes either, she chooses afresh.
fn brief(details: Details) -> (GlassKind, Place?) { (details.glass, details.place) }

// This view stays whatever the pane's status, so that it notices any change while she's looking.
pub view SizeCard(job: Job, usual_clearance: Clearance, is_circling: Bool) {
  claim never uses bench.approve except [approve]

  live decision = deciding_on_job(job)
  var clearance: Clearance? = job.cutting?.clearance else usual_clearance
  var pick: ((GlassKind, Place?), Stock?)? = none
  live glass = if @pick is some((made_for, picked)) and made_for == brief(job.details) {
    picked
  } else {
    usual_glass(job.details)
  }

  live cutting = if job.cutting is none {
    @clearance.map(it => propose(job.readings, it, @glass))
  } else {
    job.cutting
  }

  // The form reads the clearance first, so that one that's out of range gets its message.
  fn approve(clearance: Clearance) {
    // What's sent is the value that's drawn below, and the server saves that or nothing.
    claim before Server.bench.approve(_, sent) { @cutting == sent }

    await @decision.decide(:approve, seen => {
      size = @cutting else panic("a clearance of {clearance} mm gives a size")
      await Server.bench.approve(seen, size)
    })

    @pick = none
  }

  fn mark_cut(size: Str) {
    detail = "The figures lock for good, and the customer can no longer change them."
    if await dialog.confirm("Mark {size} as cut?", detail, accept: "Mark it cut") {
      await @decision.decide(:mark_cut, seen => await Server.bench.mark_cut(seen))
    }
  }

  fn withdraw_approval() {
    await @decision.decide(:withdraw_approval, seen => await Server.bench.withdraw_approval(seen))
  }

  if job.status is :cancelled {
    <p class="alert">"The customer has cancelled this pane, so there's nothing to cut."</p>
    return
  }

  if job.status is :turned_away {
    <p class="alert">"This pane has been turned away, so there's nothing to cut."</p>
    return
  }

  <div class="card stack size-card">
    <h2 class="eyebrow">
      if job.cutting is none { "Proposed cutting size" } else { "Cutting size" }
    </h2>
    <p class="size figures">{@cutting?.size() else "··· × ···"} <small>" mm"</small></p>
    if job.cutting is some(approved) { <p class="lede stock">{glass_title(approved.glass)}</p> }
    if @cutting is some(cutting) { <Working readings={job.readings} cutting={cutting}/> }
    match job.status {
      :cut => <p class="row">
        <Icon name={icons.lock}/>"The glass is cut, and the figures are locked."
      </p>
      :approved => <div class="row">
        <button class="primary" on.click={await mark_cut(@cutting?.size() else "")}>
          "Mark as cut"
        </button>
        <button class="ghost" on.click={await withdraw_approval()}>"Withdraw approval"</button>
      </div>
      else => <form class="approval" data-never-store="" on.submit={await approve(form)}>
        <MillimetreField label="Clearance" name="clearance" value={edit @clearance}/>
        <GlassField
          details={job.details}
          glass={@glass}
          on.pick={@pick = (brief(job.details), value)}
        />
        <button class="primary" disabled={job.status is :remeasuring or is_circling}>
          "Approve this size"
        </button>
      </form>
    }
    if job.status is :approved {
      <small class="muted">
        "Mark it before you score the glass. Until then, the customer can still change it."
      </small>
    }
    if job.status is :remeasuring {
      <small class="muted">"It can be approved once every circled reading is back."</small>
    }
  </div>
}

view GlassField(details: Details, glass: Stock?, on.pick: Stock?) {
  <div>
    <label>
      "Glass"
      <select value={glass} required on.change={on.pick(value)}>
        if glass is none { <option value="">"Choose…"</option> }
        for stock in Stock.all if stock.suits(details) {
          <option value={stock.name}>{stock.title}</option>
        }
      </select>
    </label>
  </div>
}

view Working(readings: Readings, cutting: Cutting) {
  <dl class="working">
    <Sum readings={readings} direction={:width} clearance={cutting.clearance} size={cutting.width}/>
    <Sum
      readings={readings}
      direction={:height}
      clearance={cutting.clearance}
      size={cutting.height}
    />
  </dl>
  if may_bind(readings, cutting.clearance) {
    <p class="alert warning binds">{binding_advice(readings)}</p>
  }
}

// She's only given a figure that she can enter.
fn binding_advice(readings: Readings) -> Text {
  advice = advise(readings)
  var suppositions: List<Text> = []
  if not advice.slips.is_empty() {
    letters = advice.slips.map(it => it.letter).join(" and ")
    suppositions.push("{letters} {if advice.slips.size == 1 { "is a slip" } else { "are slips" }}")
  }

  if doubts(readings.entered()).any(it => it.line.direction is :diagonal) {
    suppositions.push("the diagonals are right")
  }

  supposing = "If {suppositions.join(" and ")}"
  if Clearance.of(advice.clearance) is some(needed) {
    premise = if suppositions.is_empty() { "With this lean" } else { supposing }
    "{premise}, a square pane may bind. It needs about {needed} mm of clearance."
  } else {
    beginning = if suppositions.is_empty() { "No" } else { "{supposing}, no" }
    "{beginning} clearance up to 20 mm will let a square pane in. It needs a template."
  }
}

view Sum(readings: Readings, direction: Direction, clearance: Clearance, size: Int) {
  tightest = if direction is :width { tightest_width(readings) } else { tightest_height(readings) }
  letters = direction.lines().filter(it => readings.at(it) == tightest).map(it => it.letter)

  <dt>"Tightest {direction.name} ({letters.join(", ")})"</dt>
  <dd class="figures">"{tightest} − {clearance} = {size}"</dd>
}
