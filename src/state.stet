// What the server saves, and the rules that it follows. Rows are held in memory, and each change is
// synced to a log on disk before the reply is sent.
import server/members
import server/private_rows { Private }
import server/saved_state
import server/store
import ../share/cutting { Clearance }
import ./pane { Pane, Step }
import ./pane_rules { Change }
import ./roles { Role }

// A form shows the message that follows each `where`.
pub type UserName = Text
  where not it.is_blank() and it.char_count() <= 100, "Enter a name of up to 100 characters."

pub type Note = Text where it.char_count() <= 4_000, "Keep the notes to 4,000 characters."

// The owner of every note. No account has this id.
pub const workshop = "workshop"

// A real pane's id is a UUID, so it never begins with this.
pub const sample_prefix = "sample-"

pub fn is_sample(pane_id: Str) -> Bool { pane_id.starts_with(sample_prefix) }

pub data PaneIndexes { customer: store.Index<Text>, status: store.Index<Text> }

pub PaneIndexes is store.Indexes<Text, Private<Pane>> {
  fn add_keys(edit self, _id: Text, row: Private<Pane>) {
    @customer.add(row.owner)
    status = row.read_for_index(@status).status()
    @status.add(status.tray().name)
  }
}

pub type State {
  pub names: store.Table<Text, UserName> = store.Table(),  // by user id

  // By id. Each is owned by the customer who sent it.
  pub panes: store.Table<Text, Private<Pane>, store.InMemory, PaneIndexes> = store.Table(),
  pub notes: store.Table<Text, Private<Note>> = store.Table(),  // by pane id
  pub usual_clearance: Clearance = 3,
}

pub State is store.Tables

// For claims, which may look inside anyone's pane.
pub spec fn State.saved_pane(self, id: Text) -> Pane? {
  row = try @panes.row(id)
  row.read(private_rows.read_as(row.owner))
}

pub spec fn State.pane_of(self, owner: Text, id: Text) -> Pane? {
  if @panes.row(id)?.owner == owner { @saved_pane(id) } else { none }
}

// Whether the panes are those of `before`, but for one step of one pane.
pub spec fn State.took_step(self, before: State, id: Text, step: Step, now: Moment) -> Bool {
  identical(@names, before.names)
    and @panes.differs_only_at(before.panes, id)
    and @panes.row(id)?.owner == before.panes.row(id)?.owner
    and before.saved_pane(id) is some(was)
    and was.after(step, now) is some(next)
    and identical(@saved_pane(id), some(next))
}

pub const database = saved_state.Database<State>.new()

// Users sign in with an email address that they've shown is theirs. Their session is in a cookie.
pub const store_options: saved_state.Options = saved_state.Options {
  members: members.Options {
    token_transport: :cookie,
    names: :confirmed_emails,
    // So that an admin who leaves can be removed by another. Any admin can then demote or disable
    // the rest, so say that in your README.
    top_role: Role.admin.rank(),
  },
}

pub State is saved_state.Stored {
  keeps_members = true
  keeps_jobs = true
  staff_role = Role.glazier.rank()  // The lowest rank for an export that takes `Staff`.

  // This runs after every change, whichever mutation, job or sign-up made it. If a rule is broken,
  // nothing is saved.
  fn rules(before: State, after: State, edit tx: saved_state.Tx) {
    // A new table won't compile until it's listed here. Give it a rule, or write `name: _`.
    State { names, panes, notes, usual_clearance } = after
    is_glazier = tx.role >= Role.glazier.rank()

    only_own_name = names.all_changes(before.names, (member_id, _, _) => member_id == tx.user_id)
    kept_own_name =
      tx.keeps_rule("only a glazier can set someone else's name", only_own_name or is_glazier)
    proved require kept_own_name

    workshop_as_it_was = notes.all_changes(before.notes, (_, _, _) => false)
      and usual_clearance == before.usual_clearance
    kept_workshop = tx.keeps_rule(
      "only a glazier can write notes or set the clearance",
      is_glazier or workshop_as_it_was,
    )
    proved require kept_workshop

    in_own_name = panes.all_changes(before.panes, (_, old_row, new_row) => {
      new_row is none or new_row?.owner == (old_row?.owner else tx.user_id)
    })

    kept_in_own_name =
      tx.keeps_rule("a pane is sent in its sender's name, and never changes hands", in_own_name)
    proved require kept_in_own_name

    none_removed = panes.all_changes(before.panes, (id, _, new_row) => {
      new_row is not none or (is_glazier and is_sample(id))
    })

    kept_none_removed =
      tx.keeps_rule("only a sample is ever removed, and only by a glazier", none_removed)
    proved require kept_none_removed

    // Otherwise a customer's pane could be cleared away with the samples.
    no_new_sample = panes.all_changes(before.panes, (id, old_row, _) => {
      old_row is not none or not is_sample(id)
    })

    kept_no_new_sample =
      tx.keeps_rule("only a glazier can add a sample", is_glazier or no_new_sample)
    proved require kept_no_new_sample

    placed = panes.all_changes(before.panes, (_, old_row, new_row) => {
      not lacks_place(new_row) or lacks_place(old_row)
    })

    kept_placed = tx.keeps_rule("a new pane has a place, and no pane loses its place", placed)
    proved require kept_placed

    by_customer = all_pane_changes(before, after, (owner, change) => {
      owner == tx.user_id or not (change.alters_figures() or change.cancels())
    })

    kept_by_customer = tx.keeps_rule("only its customer can change or cancel a pane", by_customer)
    proved require kept_by_customer

    by_glazier = all_pane_changes(before, after, (_, change) => {
      is_glazier or not (change.sends_back() or change.approves() or change.cuts())
    })

    kept_by_glazier = tx.keeps_rule("only a glazier can send back, approve or cut", by_glazier)
    proved require kept_by_glazier

    may_amend = all_pane_changes(before, after, (_, it) => is_glazier or not it.amends_approval())
    kept_may_amend = tx.keeps_rule("only a glazier can change the glass", may_amend)
    proved require kept_may_amend

    may_turn_away = all_pane_changes(before, after, (_, it) => is_glazier or not it.turns_away())
    kept_may_turn_away = tx.keeps_rule("only a glazier can turn a pane away", may_turn_away)
    proved require kept_may_turn_away

    as_measured = all_pane_changes(before, after, (_, change) => {
      not (change.turns_away() and change.alters_figures())
    })

    kept_as_measured = tx.keeps_rule("turning a pane away changes no reading", as_measured)
    proved require kept_as_measured

    stays_away = all_pane_changes(before, after, (_, it) => it.leaves_turned_away_pane_alone())
    kept_stays_away = tx.keeps_rule("a pane that's turned away can't be changed", stays_away)
    proved require kept_stays_away

    when_clear = all_pane_changes(before, after, (_, it) => it.approves_only_when_clear())
    kept_when_clear =
      tx.keeps_rule("a pane is approved only when no remeasure is outstanding", when_clear)
    proved require kept_when_clear

    withdrawn = all_pane_changes(before, after, (_, it) => it.withdraws_approval_if_altered())
    kept_withdrawn = tx.keeps_rule("any later change withdraws approval", withdrawn)
    proved require kept_withdrawn

    untouched = all_pane_changes(before, after, (_, change) => {
      not (change.sends_back() and change.alters_figures())
    })

    kept_untouched = tx.keeps_rule("sending a reading back changes no reading", untouched)
    proved require kept_untouched

    right_size = all_pane_changes(before, after, (_, it) => it.approves_the_proposed_size())
    kept_right_size =
      tx.keeps_rule("the size is the tightest readings less the clearance", right_size)
    proved require kept_right_size

    with_glass = all_pane_changes(before, after, (_, it) => it.approves_a_glass())
    kept_with_glass = tx.keeps_rule("every new approval has a glass", with_glass)
    proved require kept_with_glass

    only_glass = all_pane_changes(before, after, (_, it) => it.amends_only_the_glass())
    kept_only_glass =
      tx.keeps_rule("an approval that stands can only be given another glass", only_glass)
    proved require kept_only_glass

    as_approved = all_pane_changes(before, after, (_, it) => it.cuts_only_as_approved())
    kept_as_approved = tx.keeps_rule("glass is cut only as it was approved", as_approved)
    proved require kept_as_approved

    locked = all_pane_changes(before, after, (_, it) => it.leaves_cut_glass_alone())
    kept_locked = tx.keeps_rule("once the glass is cut, the figures lock", locked)
    proved require kept_locked

    accounted_for = all_pane_changes(before, after, (owner, change) => {
      change.accounts_for_each_circle(owner == tx.user_id, is_glazier)
    })

    kept_accounted_for = tx.keeps_rule(
      "a circle stays until it's answered or rubbed out, or its pane is cancelled or turned away",
      accounted_for,
    )
    proved require kept_accounted_for

    just_that = all_pane_changes(before, after, (_, it) => it.alters_only_the_answered_reading())
    kept_just_that = tx.keeps_rule("answering a circle changes no other reading", just_that)
    proved require kept_just_that

    final = all_pane_changes(before, after, (_, it) => it.leaves_cancelled_pane_alone())
    kept_final = tx.keeps_rule("a cancelled pane can't be changed", final)
    proved require kept_final

    no_stranger = all_pane_changes(before, after, (owner, _) => owner == tx.user_id or is_glazier)
    kept_no_stranger = tx.keeps_rule("only its customer or a glazier can touch a pane", no_stranger)
    proved require kept_no_stranger

    same_sender = all_pane_changes(before, after, (_, it) => it.keeps_the_sender())
    kept_same_sender = tx.keeps_rule("who sent a pane, and when, never changes", same_sender)
    proved require kept_same_sender

    recorded = all_pane_changes(before, after, (_, it) => it.adds_to_history())
    kept_recorded =
      tx.keeps_rule("every change adds to the history, and none rewrites it", recorded)
    proved require kept_recorded

    smaller = all_pane_changes(before, after, (_, it) => it.keeps_glass_smaller_than_opening())
    kept_smaller = tx.keeps_rule("the glass is smaller than every width and height", smaller)
    proved require kept_smaller

    safe = all_pane_changes(before, after, (_, it) => it.keeps_ordinary_glass_out_of_danger())
    kept_safe = tx.keeps_rule("a pane that needs safety glass never has ordinary glass", safe)
    proved require kept_safe
  }
}

// Tests each pane that was added or edited, given its owner. One that was added is taken to have
// begun open, with nothing circled and no history.
fn all_pane_changes(before: State, after: State, is_allowed: fn(Str, Change) -> Bool) -> Bool {
  after.panes.all_changes(before.panes, (_, old_row, new_row) => {
    row = new_row else return true
    pane = look_inside(row)
    old_pane = if old_row is some(stored) {
      look_inside(stored)
    } else {
      Pane { ..pane, stage: :open([]), history: [] }
    }

    is_allowed(row.owner, Change { before: old_pane, after: pane })
  })
}

fn lacks_place(found: Private<Pane>?) -> Bool {
  found is some(row) and look_inside(row).details.place is none
}

// The claim in main.stet lets only the rules reach this.
fn look_inside(row: Private<Pane>) -> Pane {
  row.read(private_rows.read_as(row.owner)) else panic("a row's owner can read it")
}
