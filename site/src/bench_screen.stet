// The glazier's bench: every pane, in the tray for its status.
import editing { Draft }
import extra/data_table
import widgets/dialog
import widgets/relative_time { RelativeTime }
import widgets/tabs
import ../../share/cutting { Clearance }
import ../../share/doubts { doubts, is_very_small }
import ../../share/history { Status, trays }
import ../../share/lean { describe_lean, may_bind, trusted_lean }
import ../../share/stock { glass_title }
import ../../src/bench { Listed, Tray }
import ../../src/samples
import ../../src/workshop
import ./drawing { Thumbnail }
import ./layout { Shell }
import ./parts { MillimetreField }
import ./status { glazier_label }

view BenchScreen(edit tray: Status = :checking) at "/bench" in Shell {
  live shown = await Server.bench.tray(@tray)
  live clearance = await Server.workshop.usual_clearance()
  var is_setting_clearance = false

  <title>"The bench"</title>
  <main class="flow">
    <header>
      <hgroup>
        <p class="eyebrow">"Private to the workshop"</p>
        <h1>"The bench"</h1>
      </hgroup>
      <button on.click={@is_setting_clearance = true}>"Usual clearance: {@clearance} mm"</button>
    </header>
    <tabs.Tabs
      id="trays"
      aria-label="Trays"
      items={trays}
      selected={@tray.tray()}
      on.select={@tray = value}
    >
      view label(status) {
        "{glazier_label(status)} "
        <span class="count">{@shown.counts.get(status) else 0}</span>
      }
    </tabs.Tabs>
    <tabs.Panel id="trays" class="stack">
      if @shown.status is :approved {
        <div><a class="button primary" href="/bench/cutting-list">"Open the cutting list"</a></div>
      }
      <TrayTable tray={@shown} key={@shown.status}/>
    </tabs.Panel>
    <SamplesButton/>
    if @is_setting_clearance {
      <ClearanceDialog clearance={@clearance} on.close={@is_setting_clearance = false}/>
    }
  </main>
}

view SamplesButton() {
  live answer = Server.samples.are_loaded()

  are_loaded = @answer else return

  <div class="row samples">
    if are_loaded {
      <small class="muted">
        "Whoever loaded the sample jobs can play their customers, under My panes."
      </small>
      <button class="small" on.click={await Server.samples.clear()}>"Clear the sample jobs"</button>
    } else {
      <small class="muted">"To try the bench, put six made-up panes on it."</small>
      <button class="small" on.click={await Server.samples.load()}>"Load sample jobs"</button>
    }
  </div>
}

table when_empty(status: Status) -> Str {
  :checking                  => "There's nothing to check. Panes land here when customers send or change them."
  :remeasuring               => "No readings are out to be measured again."
  :approved                  => "Nothing is waiting to be cut."
  :cut                       => "No glass has been cut yet."
  :cancelled or :turned_away => "No pane has been cancelled or turned away."
}

view TrayTable(tray: Tray) {
  live is_settled = tray.status.is_settled()
  live columns = [
    data_table.column("name", "Pane", cell_class: "wrap", also_shows: ["customer"]),
    data_table.column("glass", "Glass", sortable: false),
    data_table.column("lean", "Lean", has_data: false),
    data_table.column("concerns", "Readings", cell_class: "wrap", has_data: false),
    data_table.column("cutting.width", if @is_settled { "Cutting size" } else { "Proposed size" }),
    data_table.column("changed", "Last change"),
  ]

  // Work is taken oldest first, and finished work is looked up newest first.
  live order = if tray.status.is_finished() { "-changed" } else { "changed" }
  live table = data_table.table(tray.panes, pane => pane.id, @columns, default_sort: @order)

  if tray.panes.is_empty() {
    <p class="empty">{when_empty(tray.status)}</p>
  } else {
    <data_table.Search table={@table} label="Find a pane or a customer"/>
    <data_table.Table table={@table} label={glazier_label(tray.status)}>
      view cell(pane, field) { <Cell pane={pane} field={field}/> }
    </data_table.Table>
    <data_table.Footer table={@table}/>
  }
}

view Cell(pane: Listed, field: Str) {
  match field {
    "name" => <div class="pane-name">
      <Thumbnail readings={pane.readings} is_exaggerated={true}/>
      <div>
        <a class="row-link" href="/bench/{pane.id}">{pane.name}</a>
        <small class="muted">{pane.customer}</small>
      </div>
    </div>
    "glass" => <div class="glass">
      <span>
        {if pane.status.is_settled() { glass_title(pane.cutting.glass) } else { pane.glass.title }}
      </span>
      if pane.needs_safety_glass { <small class="warning">"Needs safety glass"</small> }
    </div>
    "lean" => <span class="lean">
      {trusted_lean(pane.readings).map(describe_lean) else "Can't tell"}
    </span>
    "concerns" => <Concerns pane={pane}/>
    "cutting.width" => <span class="figures">{pane.cutting.size()}</span>
    else => <RelativeTime at={pane.changed} is_past={true}/>
  }
}

// Shows just the most pressing one.
view Concerns(pane: Listed) {
  live doubted = doubts(pane.readings.entered()).map(it => it.line.letter)

  if pane.status is :turned_away {
    <span class="status">{glazier_label(pane.status)}</span>
  } else if not pane.circled.is_empty() {
    <span class="status danger">"{pane.circled.map(it => it.letter).join(", ")} sent back"</span>
  } else if not @doubted.is_empty() {
    <span class="status warning">"{@doubted.join(", ")} in doubt"</span>
  } else if is_very_small(pane.readings) {
    <span class="status warning">"Very small"</span>
  } else if may_bind(pane.readings, pane.cutting.clearance) {
    <span class="status warning">"May bind"</span>
  } else {
    <span class="status success">"Agree"</span>
  }
}

view ClearanceDialog(clearance: Clearance, on.close) {
  var draft = Draft.of(clearance)

  <dialog.Dialog aria-label="Your usual clearance" on.close={on.close()}>
    <form
      edits={edit @draft}
      key={1}
      on.submit={
        await Server.workshop.set_usual_clearance(form)
        on.close()
      }
    >
      <h2>"Your usual clearance"</h2>
      <p>
        "It comes off the tightest width and the tightest height, so half of it is at each edge. Panes that you've already approved keep their sizes."
      </p>
      <MillimetreField label="Clearance" value={edit @draft}/>
      <footer>
        <button type="button" on.click={on.close()}>"Leave it"</button>
        <button class="primary">"Save"</button>
      </footer>
    </form>
  </dialog.Dialog>
}
