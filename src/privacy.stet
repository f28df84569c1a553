// Proves that a customer learns nothing of anyone else's pane, a note, a clearance or a size.
// Nothing calls this code. Add each new export that touches a pane or a note.
//
// Each proof takes two stores that look alike to a customer, and may differ in any other way.
import calls { CallError, Edit, Seen }
import error
import server/backend { Staff, Tx, User }
import ../share/cutting { Clearance, Cutting }
import ../share/details { Details, Message }
import ../share/readings { Length, Line }
import ../share/stock { Stock }
import ./access
import ./account
import ./bench { Version }
import ./cutting_list { Piece }
import ./pane { Pane, Step }
import ./pane_mail
import ./panes { NewPane, Reading }
import ./state { Note, State }
import ./workshop

// The customer has the same name and the same panes in both, apart from the panes' sizes. A
// pane's glass is no secret from its customer.
spec fn look_alike(a: State, b: State, customer: Text) -> Bool {
  a.names.row(customer) == b.names.row(customer) and every id: Text {
    identical(without_size(a.pane_of(customer, id)), without_size(b.pane_of(customer, id)))
  }
}

const blank = Cutting { width: 0, height: 0, clearance: 1 }

spec fn without_size(found: Pane?) -> Pane? {
  pane = try found
  match pane.stage {
    :approved(it) => Pane { ..pane, stage: :approved(Cutting { ..blank, glass: it.glass }) }
    :cut(it) => Pane { ..pane, stage: :cut(Cutting { ..blank, glass: it.glass }) }
    else => pane
  }
}

// A refusal could give a secret away too.
type Outcome<T> = replied(T) | refused(CallError) | failed(error.Error)

fn outcome<T>(call: fn() -> T fails CallError | error.Error) -> Outcome<T> {
  reply = call() catch problem {
    return match problem {
      CallError(refusal) => :refused(refusal)
      error.Error(failure) => :failed(failure)
    }
  }

  :replied(reply)
}

pub type Proof = ProofOnly<Bool>

// ## A customer's queries get the same answer from both

pub fn one_tells_nothing(a: State, b: State, user: User, id: Text) -> Proof fails nothing {
  proved require look_alike(a, b, user.id)
  claim result

  in_a = outcome(() => panes.one(user, a, id))
  in_b = outcome(() => panes.one(user, b, id))
  proof_only(identical(in_a, in_b))
}

pub fn mine_tells_nothing(a: State, b: State, user: User) -> Proof fails nothing {
  proved require look_alike(a, b, user.id)
  claim result

  proof same_ids(a, b, user)
  in_a = outcome(() => panes.mine(user, a))
  in_b = outcome(() => panes.mine(user, b))
  proof_only(identical(in_a, in_b))
}

pub fn me_tells_nothing(a: State, b: State, user: User) -> Proof fails nothing {
  proved require look_alike(a, b, user.id)
  claim result

  in_a = outcome(() => (account.me(user, a), account.my_name(user, a)))
  in_b = outcome(() => (account.me(user, b), account.my_name(user, b)))
  proof_only(identical(in_a, in_b))
}

// ## So do their mutations, which leave the two looking alike

pub fn send_tells_nothing(
  edit a: State,
  edit b: State,
  edit tx: Tx,
  user: User,
  sheet: NewPane,
) -> Proof fails nothing {
  proved require look_alike(a, b, user.id)
  claim result

  proof same_panes_counted(a, b, user, tx.now)
  in_a = outcome(() => sheet.save(user, edit a, edit tx))
  in_b = outcome(() => sheet.save(user, edit b, edit tx))
  proof_only(identical(in_a, in_b) and look_alike(a, b, user.id))
}

pub fn measure_tells_nothing(
  edit a: State,
  edit b: State,
  edit tx: Tx,
  user: User,
  seen: Seen<Reading>,
  length: Length,
) -> Proof fails nothing {
  proved require look_alike(a, b, user.id)
  claim result

  in_a = outcome(() => panes.measure(user, edit a, edit tx, seen, length))
  in_b = outcome(() => panes.measure(user, edit b, edit tx, seen, length))
  prove identical(in_a, in_b)
  proof {
    step = Step.measure(seen.value.line, length)
    if in_a is :replied(_) {
      stay_alike((old a, a), (old b, b), user.id, seen.value.pane_id, step, step, tx.now)
    }
  }

  proof_only(identical(in_a, in_b) and look_alike(a, b, user.id))
}

pub fn describe_tells_nothing(
  edit a: State,
  edit b: State,
  edit tx: Tx,
  user: User,
  id: Text,
  change: Edit<Details>,
) -> Proof fails nothing {
  proved require look_alike(a, b, user.id)
  claim result

  prove every name: Text {
    panes.is_name_taken(a, user.id, id, name) == panes.is_name_taken(b, user.id, id, name)
  }

  in_a = outcome(() => panes.describe(user, edit a, edit tx, id, change))
  in_b = outcome(() => panes.describe(user, edit b, edit tx, id, change))
  prove identical(in_a, in_b)
  proof {
    if in_a is :replied(details) {
      stay_alike(
        (old a, a),
        (old b, b),
        user.id,
        id,
        :describe(details),
        :describe(details),
        tx.now,
      )
    }
  }

  proof_only(identical(in_a, in_b) and look_alike(a, b, user.id))
}

pub fn cancel_tells_nothing(
  edit a: State,
  edit b: State,
  edit tx: Tx,
  user: User,
  id: Text,
) -> Proof fails nothing {
  proved require look_alike(a, b, user.id)
  claim result

  in_a = outcome(() => panes.cancel(user, edit a, edit tx, id))
  in_b = outcome(() => panes.cancel(user, edit b, edit tx, id))
  proof_only(identical(in_a, in_b) and look_alike(a, b, user.id))
}

// ## Nor does anyone else's call copy a secret to where the customer can see it

// The glazier may have been shown a different size in each store.
pub type Decision =
  | approve(Cutting, Stock)
  | send_back(Line, Message)
  | uncircle(Line)
  | withdraw_approval
  | mark_cut
  | turn_away(Message)

fn Decision.step(self) -> Step {
  match self {
    :approve(size, glass) => :approve(size.clearance, glass)
    :send_back(line, message) => :send_back(line, message)
    :uncircle(line) => :uncircle(line)
    :withdraw_approval => :withdraw_approval
    :mark_cut => :mark_cut
    :turn_away(message) => :turn_away(message)
  }
}

spec fn differ_only_in_size(a: Step, b: Step) -> Bool {
  a == b or (a is :approve(_, in_a) and b is :approve(_, in_b) and in_a == in_b)
}

fn decide(staff: Staff, edit db: State, edit tx: Tx, seen: Seen<Version>, decision: Decision) {
  claim if succeeds { db.took_step(old db, seen.value.id, decision.step(), tx.now) }
  claim tx.now == old tx.now

  match decision {
    :approve(size, glass) => bench.approve(staff, edit db, edit tx, seen, Cutting { ..size, glass })
    :send_back(line, message) => bench.send_back(staff, edit db, edit tx, seen, line, message)
    :uncircle(line) => bench.uncircle(staff, edit db, edit tx, seen, line)
    :withdraw_approval => bench.withdraw_approval(staff, edit db, edit tx, seen)
    :mark_cut => bench.mark_cut(staff, edit db, edit tx, seen)
    :turn_away(message) => bench.turn_away(staff, edit db, edit tx, seen, message)
  }
}

// A customer learns what she decided about their pane, and not the size that she decided on.
pub fn decision_tells_no_more(
  edit a: State,
  edit b: State,
  edit tx: Tx,
  staff: Staff,
  customer: Text,
  seen: Seen<Version>,
  in_a: Decision,
  in_b: Decision,
) {
  proved require look_alike(a, b, customer)
  proved require differ_only_in_size(in_a.step(), in_b.step())
  claim if succeeds { look_alike(a, b, customer) }

  (id, step_a, step_b) = (seen.value.id, in_a.step(), in_b.step())

  // The lemma needs these calls to return, which a proof only knows once code has made them.
  _ = access.any_pane(a, staff, id).pane.after(step_a, tx.now)
  _ = access.any_pane(b, staff, id).pane.after(step_b, tx.now)

  decide(staff, edit a, edit tx, seen, in_a)
  decide(staff, edit b, edit tx, seen, in_b)
  proof stay_alike((old a, a), (old b, b), customer, id, step_a, step_b, tx.now)
}

pub fn decision_tells_nobody_else(
  edit db: State,
  edit tx: Tx,
  staff: Staff,
  customer: Text,
  seen: Seen<Version>,
  decision: Decision,
) {
  proved require db.panes.row(seen.value.id)?.owner != customer
  claim look_alike(old db, db, customer)

  decide(staff, edit db, edit tx, seen, decision)
}

// She may have ticked other people's panes as well, and different ones in each store.
spec fn ticks_alike(db: State, customer: Text, in_a: [Piece], in_b: [Piece]) -> Bool {
  every id: Text {
    db.pane_of(customer, id) is none
      or in_a.any(it => it.version.id == id) == in_b.any(it => it.version.id == id)
  }
}

pub fn batch_tells_no_more(
  edit a: State,
  edit b: State,
  edit tx: Tx,
  staff: Staff,
  customer: Text,
  in_a: List<Piece>,
  in_b: List<Piece>,
) {
  proved require look_alike(a, b, customer)
  proved require ticks_alike(a, customer, in_a, in_b)
  claim if succeeds { look_alike(a, b, customer) }

  cutting_list.mark_all_cut(staff, edit a, edit tx, in_a)
  cutting_list.mark_all_cut(staff, edit b, edit tx, in_b)
}

pub fn change_of_glass_tells_no_more(
  edit a: State,
  edit b: State,
  edit tx: Tx,
  staff: Staff,
  customer: Text,
  in_a: List<Piece>,
  in_b: List<Piece>,
  glass: Stock,
) {
  proved require look_alike(a, b, customer)
  proved require ticks_alike(a, customer, in_a, in_b)
  claim if succeeds { look_alike(a, b, customer) }

  cutting_list.change_glass(staff, edit a, edit tx, in_a, glass)
  cutting_list.change_glass(staff, edit b, edit tx, in_b, glass)
}

pub type WorkshopCall = write_note(Text, Edit<Note>) | set_usual_clearance(Edit<Clearance>)

pub fn workshop_tells_nobody(edit db: State, staff: Staff, customer: Text, call: WorkshopCall) {
  claim look_alike(old db, db, customer)

  match call {
    :write_note(id, change) => _ = workshop.write_note(staff, edit db, id, change)
    :set_usual_clearance(change) => _ = workshop.set_usual_clearance(staff, edit db, change)
  }
}

pub type CustomerCall =
  | send(NewPane)
  | measure(Seen<Reading>, Length)
  | describe(Text, Edit<Details>)
  | cancel(Text)

pub fn customer_tells_nobody_else(
  edit db: State,
  edit tx: Tx,
  user: User,
  other: Text,
  call: CustomerCall,
) {
  proved require other != user.id
  claim look_alike(old db, db, other)

  match call {
    :send(sheet) => _ = sheet.save(user, edit db, edit tx)
    :measure(seen, length) => panes.measure(user, edit db, edit tx, seen, length)
    :describe(id, change) => _ = panes.describe(user, edit db, edit tx, id, change)
    :cancel(id) => panes.cancel(user, edit db, edit tx, id)
  }
}

// A letter is written from one pane, and isn't given the store.
pub proof fn mail_tells_no_size(id: Text, a: Pane, b: Pane, since: Size) {
  require identical(without_size(a), without_size(b)) and since <= a.history.size
  claim identical(pane_mail.letters(id, a, since), pane_mail.letters(id, b, since))
}

// ## Lemmas

proof fn same_ids(a: State, b: State, user: User) {
  require look_alike(a, b, user.id)
  claim identical(access.own_ids(a, user), access.own_ids(b, user))

  same_members_sorted(access.own_ids(a, user), access.own_ids(b, user), (x, y) => x < y)
}

proof fn same_panes_counted(a: State, b: State, user: User, now: Moment) {
  require look_alike(a, b, user.id)
  claim panes.panes_counted(a, user, now) == panes.panes_counted(b, user, now)

  same_ids(a, b, user)
  count_same(
    access.own_ids(a, user),
    id => panes.counts_toward_limit(id, a.saved_pane(id), now),
    id => panes.counts_toward_limit(id, b.saved_pane(id), now),
  )
}

// Each pair is a store before and after a step.
proof fn stay_alike(
  a: (State, State),
  b: (State, State),
  customer: Text,
  id: Text,
  in_a: Step,
  in_b: Step,
  now: Moment,
) {
  require look_alike(a.0, b.0, customer)
  require a.1.took_step(a.0, id, in_a, now) and b.1.took_step(b.0, id, in_b, now)
  require differ_only_in_size(in_a, in_b)
  claim look_alike(a.1, b.1, customer)

  prove identical(
    without_size(a.1.pane_of(customer, id)),
    without_size(b.1.pane_of(customer, id)),
  ) by {
    cases in_a
  }
}
