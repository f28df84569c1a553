// What the server saves, and the rules that it follows. Rows are held in memory, and each change is
// synced to a log on disk before the reply is sent.
import server/members
import server/private_rows { Private }
import server/saved_state
import server/store
import ../share/cutting { Clearance }
import ./pane { Pane, Step }
import ./pane_rules { Actor, Change, RowChange }
import ./roles { Role }

// A form shows the message that follows each `where`.
pub type UserName = Text
  where not it.is_blank() and it.char_count() <= 100, "Enter a name of up to 100 characters."

pub type Note = Text where it.char_count() <= 4_000, "Keep the notes to 4,000 characters."

// The owner of every note. No account has this id.
pub const workshop = "workshop"

// A real pane's id is a UUID, so it never begins with this.
pub const sample_prefix = "sample-"

pub fn is_sample(pane_id: Str) -> Bool { pane_id.starts_with(sample_prefix) }

pub data PaneIndexes { customer: store.Index<Text>, status: store.Index<Text> }

pub PaneIndexes is store.Indexes<Text, Private<Pane>> {
  fn add_keys(edit self, _id: Text, row: Private<Pane>) {
    @customer.add(row.owner)
    status = row.read_for_index(@status).status()
    @status.add(status.tray().name)
  }
}

pub type State {
  pub names: store.Table<Text, UserName> = store.Table(),  // by user id

  // By id. Each is owned by the customer who sent it.
  pub panes: store.Table<Text, Private<Pane>, store.InMemory, PaneIndexes> = store.Table(),
  pub notes: store.Table<Text, Private<Note>> = store.Table(),  // by pane id
  pub usual_clearance: Clearance = 3,
}

pub State is store.Tables

// For claims, which may look inside anyone's pane.
pub spec fn State.saved_pane(self, id: Text) -> Pane? {
  row = try @panes.row(id)
  row.read(private_rows.read_as(row.owner))
}

pub spec fn State.pane_of(self, owner: Text, id: Text) -> Pane? {
  if @panes.row(id)?.owner == owner { @saved_pane(id) } else { none }
}

// Whether the panes are those of `before`, but for one step of one pane.
pub spec fn State.took_step(self, before: State, id: Text, step: Step, now: Moment) -> Bool {
  identical(@names, before.names)
    and @panes.differs_only_at(before.panes, id)
    and @panes.row(id)?.owner == before.panes.row(id)?.owner
    and before.saved_pane(id) is some(was)
    and was.after(step, now) is some(next)
    and identical(@saved_pane(id), some(next))
}

pub const database = saved_state.Database<State>.new()

// Users sign in with an email address that they've shown is theirs. Their session is in a cookie.
pub const store_options: saved_state.Options = saved_state.Options {
  members: members.Options {
    token_transport: :cookie,
    names: :confirmed_emails,
    // So that an admin who leaves can be removed by another. Any admin can then demote or disable
    // the rest, so say that in your README.
    top_role: Role.admin.rank(),
  },
}

pub State is saved_state.Stored {
  keeps_members = true
  keeps_jobs = true
  staff_role = Role.glazier.rank()  // The lowest rank for an export that takes `Staff`.

  // This runs after every change, whichever mutation, job or sign-up made it. If a rule is broken,
  // nothing is saved, and the log names the first such rule.
  fn rules(before: State, after: State, edit tx: saved_state.Tx) {
    // A new table won't compile until it's listed here, so that its rules aren't forgotten.
    State { names: _, panes: _, notes: _, usual_clearance: _ } = after
    actor = Actor { id: tx.user_id, is_glazier: tx.role >= Role.glazier.rank() }
    save = Save { before, after, actor }

    keep_ownership_rules(save, edit tx)
    keep_permission_rules(save, edit tx)
    keep_locking_rules(save, edit tx)
    keep_reading_rules(save, edit tx)
    keep_approval_rules(save, edit tx)
    keep_record_rules(save, edit tx)

    // The harms that the other rules are there to stop. These stay in `rules` itself, since the
    // groups are only proved of each mutation if it has a `proved require` of its own.
    never_too_big = tx.keeps_rule(
      "the glass is smaller than every width and height",
      save.all_panes(it => it.keeps_glass_smaller_than_opening()),
    )
    proved require never_too_big

    never_dangerous = tx.keeps_rule(
      "a pane that needs safety glass never has ordinary glass",
      save.all_panes(it => it.keeps_ordinary_glass_out_of_danger()),
    )
    proved require never_dangerous
  }
}

// ## Whose pane it is

fn keep_ownership_rules(save: Save, edit tx: saved_state.Tx) {
  owner_stays = tx.keeps_rule(
    "a pane is sent in its sender's name, and never changes hands",
    save.all_rows(it => it.keeps_its_owner(save.actor)),
  )
  proved require owner_stays

  sender_stays = tx.keeps_rule(
    "who sent a pane, and when, never changes",
    save.all_panes(it => it.keeps_the_sender()),
  )
  proved require sender_stays

  glazier_adds_samples = tx.keeps_rule(
    "only a glazier can add a sample",
    save.all_rows(it => it.leaves_adding_samples_to_glaziers(save.actor)),
  )
  proved require glazier_adds_samples

  only_samples_go = tx.keeps_rule(
    "only a sample is ever removed, and only by a glazier",
    save.all_rows(it => it.removes_only_a_sample(save.actor)),
  )
  proved require only_samples_go
}

// ## Who may change what

fn keep_permission_rules(save: Save, edit tx: saved_state.Tx) {
  glazier_names_others = tx.keeps_rule(
    "only a glazier can set someone else's name",
    save.leaves_other_names_to_glaziers(),
  )
  proved require glazier_names_others

  glazier_runs_workshop = tx.keeps_rule(
    "only a glazier can write notes or set the clearance",
    save.leaves_the_workshop_to_glaziers(),
  )
  proved require glazier_runs_workshop

  customer_changes = tx.keeps_rule(
    "only its customer can change or cancel a pane",
    save.all_panes(it => it.leaves_figures_and_cancelling_to_owner()),
  )
  proved require customer_changes

  glazier_decides = tx.keeps_rule(
    "only a glazier can send back, approve or cut",
    save.all_panes(it => it.leaves_decisions_to_glaziers()),
  )
  proved require glazier_decides

  glazier_changes_glass = tx.keeps_rule(
    "only a glazier can change the glass",
    save.all_panes(it => it.leaves_the_glass_to_glaziers()),
  )
  proved require glazier_changes_glass

  glazier_turns_away = tx.keeps_rule(
    "only a glazier can turn a pane away",
    save.all_panes(it => it.leaves_turning_away_to_glaziers()),
  )
  proved require glazier_turns_away

  strangers_kept_out = tx.keeps_rule(
    "only its customer or a glazier can touch a pane",
    save.all_panes(it => it.is_by_no_stranger()),
  )
  proved require strangers_kept_out
}

// ## A finished pane is locked

fn keep_locking_rules(save: Save, edit tx: saved_state.Tx) {
  cut_is_locked = tx.keeps_rule(
    "once the glass is cut, the figures lock",
    save.all_panes(it => it.leaves_cut_pane_alone()),
  )
  proved require cut_is_locked

  cancelled_is_locked = tx.keeps_rule(
    "a cancelled pane can't be changed",
    save.all_panes(it => it.leaves_cancelled_pane_alone()),
  )
  proved require cancelled_is_locked

  turned_away_is_locked = tx.keeps_rule(
    "a pane that's turned away can't be changed",
    save.all_panes(it => it.leaves_turned_away_pane_alone()),
  )
  proved require turned_away_is_locked
}

// ## Steps that leave the readings alone

fn keep_reading_rules(save: Save, edit tx: saved_state.Tx) {
  sent_back_as_measured = tx.keeps_rule(
    "sending a reading back changes no reading",
    save.all_panes(it => it.sends_back_as_measured()),
  )
  proved require sent_back_as_measured

  turned_away_as_measured = tx.keeps_rule(
    "turning a pane away changes no reading",
    save.all_panes(it => it.turns_away_as_measured()),
  )
  proved require turned_away_as_measured

  answer_changes_no_other = tx.keeps_rule(
    "answering a circle changes no other reading",
    save.all_panes(it => it.alters_only_the_answered_reading()),
  )
  proved require answer_changes_no_other
}

// ## Approving and cutting

fn keep_approval_rules(save: Save, edit tx: saved_state.Tx) {
  approved_when_clear = tx.keeps_rule(
    "a pane is approved only when no remeasure is outstanding",
    save.all_panes(it => it.approves_only_when_clear()),
  )
  proved require approved_when_clear

  approved_as_proposed = tx.keeps_rule(
    "the size is the tightest readings less the clearance",
    save.all_panes(it => it.approves_the_proposed_size()),
  )
  proved require approved_as_proposed

  approved_with_glass =
    tx.keeps_rule("every new approval has a glass", save.all_panes(it => it.approves_a_glass()))
  proved require approved_with_glass

  change_withdraws_approval = tx.keeps_rule(
    "any later change withdraws approval",
    save.all_panes(it => it.withdraws_approval_if_altered()),
  )
  proved require change_withdraws_approval

  only_glass_is_amended = tx.keeps_rule(
    "an approval that stands can only be given another glass",
    save.all_panes(it => it.amends_only_the_glass()),
  )
  proved require only_glass_is_amended

  cut_as_approved = tx.keeps_rule(
    "glass is cut only as it was approved",
    save.all_panes(it => it.cuts_only_as_approved()),
  )
  proved require cut_as_approved
}

// ## What's never lost

fn keep_record_rules(save: Save, edit tx: saved_state.Tx) {
  circles_stay = tx.keeps_rule(
    "a circle stays until it's answered or rubbed out, or its pane is cancelled or turned away",
    save.all_panes(it => it.accounts_for_each_circle()),
  )
  proved require circles_stay

  place_stays = tx.keeps_rule(
    "a new pane has a place, and no pane loses its place",
    save.all_panes(it => it.keeps_a_place()),
  )
  proved require place_stays

  history_only_grows = tx.keeps_rule(
    "every change adds to the history, and none rewrites it",
    save.all_panes(it => it.adds_to_history()),
  )
  proved require history_only_grows
}

// ## What the rules look at

// All that one change would save.
data Save { before: read State, after: read State, actor: Actor }

fn Save.leaves_other_names_to_glaziers(self) -> Bool {
  @actor.is_glazier or @after.names.all_changes(@before.names, (id, _, _) => id == @actor.id)
}

fn Save.leaves_the_workshop_to_glaziers(self) -> Bool {
  has_same_notes = @after.notes.all_changes(@before.notes, (_, _, _) => false)
  @actor.is_glazier or (has_same_notes and @after.usual_clearance == @before.usual_clearance)
}

// Tests the row of each pane that was added, edited or removed.
fn Save.all_rows(self, is_allowed: fn(RowChange) -> Bool) -> Bool {
  @after.panes.all_changes(@before.panes, (id, old_row, new_row) => {
    is_allowed(RowChange {
      old_owner: old_row?.owner,
      new_owner: new_row?.owner,
      is_sample: is_sample(id),
    })
  })
}

// Tests each pane that was added or edited.
fn Save.all_panes(self, is_allowed: fn(Change) -> Bool) -> Bool {
  @after.panes.all_changes(@before.panes, (_, old_row, new_row) => {
    row = new_row else return true
    pane = look_inside(row)
    old_pane = if old_row is some(stored) {
      look_inside(stored)
    } else {
      Pane { ..pane, stage: :open([]), history: [] }
    }

    is_allowed(Change {
      before: old_pane,
      after: pane,
      is_new: old_row is none,
      is_by_owner: row.owner == @actor.id,
      is_by_glazier: @actor.is_glazier,
    })
  })
}

// The claim in main.stet lets only the rules reach this.
fn look_inside(row: Private<Pane>) -> Pane {
  row.read(private_rows.read_as(row.owner)) else panic("a row's owner can read it")
}
