// The glass that the glazier is about to approve a pane in.
import ../../share/details { Details, GlassKind, Place }
import ../../share/stock { Stock, usual_glass }

// A glass that she picked, and what the customer had said when she did.
data Pick { glass: Stock, asked_for: GlassKind, place: Place? }

fn Pick.was_made_for(self, details: Details) -> Bool {
  @asked_for == details.glass and @place == details.place
}

// Her pick only counts while the pane has the kind and the place that it was made for.
pub helper choosing_glass(details: Details) {
  var latest: Pick? = none

  pub live glass: Stock? = if @latest is some(it) and it.was_made_for(details) {
    it.glass
  } else {
    usual_glass(details)
  }

  pub fn pick(chosen: Stock?) {
    @latest = chosen.map(it => Pick { glass: it, asked_for: details.glass, place: details.place })
  }

  pub fn start_afresh() { @latest = none }
}

pub view GlassField(details: Details, choice: choosing_glass) {
  <div>
    <label>
      "Glass"
      <select value={choice.glass} required on.change={choice.pick(value)}>
        if choice.glass is none { <option value="">"Choose…"</option> }
        for glass in Stock.all if glass.suits(details) {
          <option value={glass.name}>{glass.title}</option>
        }
      </select>
    </label>
  </div>
}
