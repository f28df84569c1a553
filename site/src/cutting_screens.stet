// The cutting list, and the page of panes that she has just marked cut, to take to the table.
import browser
import router
import widgets/dialog
import ../../share/ticks { check_tick_count, whose_pane }
import ../../src/cutting_list { Piece }
import ./change_glass { ChangeGlass }
import ./layout { Shell }
import ./piece_table { GroupTable }

type Button = mark_cut | change_glass

view CuttingList() at "/bench/cutting-list" in Shell {
  live groups = await Server.cutting_list.to_cut()

  // Each row as it was when she ticked it. It stays here even if its pane leaves the list.
  var ticked: List<Piece> = []
  live listed = @groups.flat_map(group => group.pieces)
  live changed = @ticked.filter(piece => not @listed.has(piece))
  var is_changing_glass = false

  fn set_tick(piece: Piece, is_ticked: Bool) {
    @ticked.retain(other => other.version.id != piece.version.id)
    if is_ticked { @ticked.push(piece) }
  }

  fn mark_cut() {
    batch = copy @ticked
    question = "Mark {batch.size.with_noun("pane", "panes")} as cut?"
    detail = "The figures and the glass lock for good, and each customer is told."
    if await dialog.confirm(question, detail, accept: "Mark as cut") {
      await Server.cutting_list.mark_all_cut(batch)
      router.push(Href.append_segments("/bench/to-the-table", batch.map(it => it.version.id)))
    }
  }

  fn submit(pressed: Button) {
    check_tick_count(@ticked.size)
    match pressed {
      :mark_cut => await mark_cut()
      :change_glass => @is_changing_glass = true
    }
  }

  <title>"Cutting list"</title>

  // A tick that was put back after a reload would be for the pane as it is then.
  <main class="flow" data-never-store="">
    <hgroup>
      <p class="eyebrow"><a href="/bench?tray=approved">"The bench"</a></p>
      <h1>"Cutting list"</h1>
    </hgroup>
    if @groups.is_empty() { <p class="empty">"Nothing is waiting to be cut."</p> }
    for group in @groups {
      <GroupTable group={group}>
        view customer(piece) {
          <label>
            <input
              type="checkbox"
              aria-label="Tick {whose_pane(piece.name, piece.customer)}"
              checked={@ticked.any(it => it.version.id == piece.version.id)}
              on.change={set_tick(piece, checked)}
            />
            {piece.customer}
          </label>
        }
      </GroupTable>
    }
    if not (@groups.is_empty() and @ticked.is_empty()) {
      <form class="batch" on.submit={await submit(form)}>
        <ChangedTicks changed={@changed} on.untick={@ticked.retain(it => @listed.has(it))}/>
        <div class="row">
          <span role="status">"{@ticked.size} ticked"</span>
          <div class="row end">
            <button name="pressed" value="change_glass">"Change their glass"</button>
            <button class="primary" name="pressed" value="mark_cut">
              "Mark the ticked panes cut"
            </button>
          </div>
        </div>
      </form>
    }
    if @is_changing_glass {
      <ChangeGlass
        ticked={@ticked}
        on.done={
          @ticked = []
          @is_changing_glass = false
        }
        on.back_out={@is_changing_glass = false}
      />
    }
  </main>
}

// One that has left the list has no box to untick.
view ChangedTicks(changed: List<Piece>, on.untick) {
  if changed.is_empty() { return }

  <div class="alert warning changed">
    <span>
      "Changed since you ticked: {changed.map(it => whose_pane(it.name, it.customer)).join(", ")}."
    </span>
    <button type="button" class="small" on.click={on.untick()}>"Untick what has changed"</button>
  </div>
}

// A cut pane never changes, so its id is all that this page needs in order to last.
view ToTheTable(ids: List<Text>) at "/bench/to-the-table/{ids}" in Shell {
  live groups = await Server.cutting_list.already_cut(Set.of(ids))

  <title>"To the table"</title>
  <main class="flow to-the-table">
    <header>
      <hgroup>
        <p class="eyebrow"><a href="/bench/cutting-list">"Cutting list"</a></p>
        <h1>"To the table"</h1>
      </hgroup>
      <button class="primary" on.click={browser.window.print()}>"Print"</button>
    </header>
    if @groups.is_empty() { <p class="empty">"None of these panes is marked cut."</p> }
    for group in @groups { <GroupTable group={group}/> }
  </main>
}
