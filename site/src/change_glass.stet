// Picking another glass for the panes that are ticked on the cutting list.
import widgets/dialog
import ../../share/stock { Stock }
import ../../src/cutting_list { Piece }

pub view ChangeGlass(ticked: List<Piece>, on.done, on.back_out) {
  live question = "Change the glass of {ticked.size.with_noun("pane", "panes")}?"

  action change(glass: Stock) {
    skip if running

    await Server.cutting_list.change_glass(ticked, glass)
    await on.done()
  }

  // Closing this wouldn't stop a change that's on its way, so she can't back out of one.
  <dialog.AlertDialog aria-label={@question} on.close={if not change.running { on.back_out() }}>
    <form data-never-store="" on.submit={change(form)}>
      <h2>{@question}</h2>
      <p>"Each stays approved, at the size and the clearance that it has. Nobody is mailed."</p>
      <div>
        <label>
          "New glass"
          <select name="glass" required autofocus>
            <option value="">"Choose…"</option>
            for stock in Stock.all { <option value={stock.name}>{stock.title}</option> }
          </select>
        </label>
      </div>
      <footer>
        <button type="button" disabled={change.running} on.click={on.back_out()}>"Cancel"</button>
        <button class="primary">"Change the glass"</button>
      </footer>
    </form>
  </dialog.AlertDialog>
}
