// The cutting size, how it was reached, the glass, and the buttons that settle them.
import icons { Icon }
import widgets/dialog
import ../../share/cutting { Clearance, Cutting, propose, tightest_height, tightest_width }
import ../../share/lean { advise, may_bind }
import ../../share/readings { Direction, Readings }
import ../../share/stock { glass_title }
import ../../src/bench
import ../../src/bench { Job }
import ./binding_warning { binding_warning }
import ./decisions { deciding_on_job }
import ./glass_choice { GlassField, choosing_glass }
import ./parts { MillimetreField }

// This view stays whatever the pane's status, while its parts come and go. So it's this that keeps
// her clearance and her glass, and notices any change while she's looking.
pub view SizeCard(job: Job, usual_clearance: Clearance, is_circling: Bool) {
  claim never uses bench.approve except [approve]

  live decision = deciding_on_job(job)
  var clearance: Clearance? = job.cutting?.clearance else usual_clearance
  live choice = choosing_glass(job.details)
  live cutting = if job.cutting is none {
    @clearance.map(it => propose(job.readings, it, @choice.glass))
  } else {
    job.cutting
  }

  fn approve() {
    // What's sent is the value that's drawn below, and the server saves that or nothing.
    claim before Server.bench.approve(_, sent) { @cutting == sent }

    await @decision.decide(:approve, seen => {
      shown = @cutting else panic("the form has checked the clearance")
      await Server.bench.approve(seen, shown)
    })

    @choice.start_afresh()
  }

  <Card job={job} cutting={@cutting}>
    match job.status {
      :cut => <p class="row">
        <Icon name={icons.lock}/>"The glass is cut, and the figures are locked."
      </p>
      :approved => <CutOrWithdraw size={@cutting?.size() else ""} decision={@decision}/>
      else => <ApprovalForm
        job={job}
        is_circling={is_circling}
        clearance={edit @clearance}
        choice={@choice}
        on.approve={await approve()}
      />
    }
  </Card>
}

// The size and its working, above `children`. There's no `cutting` while what she has typed isn't a
// clearance.
view Card(job: Job, cutting: Cutting?, children: view()) {
  if job.status is :cancelled {
    <p class="alert">"The customer has cancelled this pane, so there's nothing to cut."</p>
    return
  }

  if job.status is :turned_away {
    <p class="alert">"This pane has been turned away, so there's nothing to cut."</p>
    return
  }

  <div class="card stack size-card">
    <h2 class="eyebrow">
      if job.cutting is none { "Proposed cutting size" } else { "Cutting size" }
    </h2>
    <p class="size figures">{cutting?.size() else "··· × ···"} <small>" mm"</small></p>
    if job.cutting is some(approved) { <p class="lede stock">{glass_title(approved.glass)}</p> }
    if cutting is some(shown) { <Working readings={job.readings} cutting={shown}/> }
    children()
  </div>
}

view ApprovalForm(
  job: Job,
  is_circling: Bool,
  edit clearance: Clearance?,
  choice: choosing_glass,
  on.approve,
) {
  // The card already has the clearance. Passing the form has it stop at a field with a problem.
  fn submit(_clearance: Clearance) { await on.approve() }

  <form class="approval" data-never-store="" on.submit={await submit(form)}>
    <MillimetreField label="Clearance" name="clearance" value={edit @clearance}/>
    <GlassField details={job.details} choice={choice}/>
    <button class="primary" disabled={job.status is :remeasuring or is_circling}>
      "Approve this size"
    </button>
  </form>
  if job.status is :remeasuring {
    <small class="muted">"It can be approved once every circled reading is back."</small>
  }
}

view CutOrWithdraw(size: Str, decision: deciding_on_job) {
  fn mark_cut() {
    detail = "The figures lock for good, and the customer can no longer change them."
    if await dialog.confirm("Mark {size} as cut?", detail, accept: "Mark it cut") {
      await decision.decide(:mark_cut, seen => await Server.bench.mark_cut(seen))
    }
  }

  fn withdraw_approval() {
    await decision.decide(:withdraw_approval, seen => await Server.bench.withdraw_approval(seen))
  }

  <div class="row">
    <button class="primary" on.click={await mark_cut()}>"Mark as cut"</button>
    <button class="ghost" on.click={await withdraw_approval()}>"Withdraw approval"</button>
  </div>
  <small class="muted">
    "Mark it before you score the glass. Until then, the customer can still change it."
  </small>
}

view Working(readings: Readings, cutting: Cutting) {
  <dl class="working">
    <Sum readings={readings} direction={:width} clearance={cutting.clearance} size={cutting.width}/>
    <Sum
      readings={readings}
      direction={:height}
      clearance={cutting.clearance}
      size={cutting.height}
    />
  </dl>
  if may_bind(readings, cutting.clearance) {
    <p class="alert warning binds">{binding_warning(advise(readings))}</p>
  }
}

view Sum(readings: Readings, direction: Direction, clearance: Clearance, size: Int) {
  tightest = if direction is :width { tightest_width(readings) } else { tightest_height(readings) }
  letters = direction.lines().filter(it => readings.at(it) == tightest).map(it => it.letter)

  <dt>"Tightest {direction.name} ({letters.join(", ")})"</dt>
  <dd class="figures">"{tightest} − {clearance} = {size}"</dd>
}
