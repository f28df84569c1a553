// Proves that a customer learns nothing of anyone else's pane, a note, a clearance or a size.
// Nothing calls this code. Add a function here for each new export that a customer can call.
//
// Each proof takes two stores that look alike to a customer, and may differ in any other way.
import calls { CallError, Edit, Seen }
import error
import server/backend { Staff, Tx, User }
import ../share/cutting { Cutting }
import ../share/details { Details }
import ../share/readings { Length, Line }
import ./access
import ./account
import ./pane { Pane }
import ./panes { NewPane, Reading }
import ./state { State }

// The customer has the same name and the same panes in both, apart from the panes' sizes.
spec fn look_alike(a: State, b: State, customer: Text) -> Bool {
  a.names.row(customer) == b.names.row(customer) and every id: Text {
    identical(without_size(a.pane_of(customer, id)), without_size(b.pane_of(customer, id)))
  }
}

const blank = Cutting { width: 0, height: 0, clearance: 1 }

spec fn without_size(found: Pane?) -> Pane? {
  pane = try found
  match pane.stage {
    :approved(_) => Pane { ..pane, stage: :approved(blank) }
    :cut(_) => Pane { ..pane, stage: :cut(blank) }
    else => pane
  }
}

// A refusal could give a secret away too.
type Outcome<T> = replied(T) | refused(CallError) | failed(error.Error)

fn outcome<T>(call: fn() -> T fails CallError | error.Error) -> Outcome<T> {
  reply = call() catch problem {
    return match problem {
      CallError(refusal) => :refused(refusal)
      error.Error(failure) => :failed(failure)
    }
  }

  :replied(reply)
}

pub type Proof = ProofOnly<Bool>

// ## A customer's queries get the same answer from both

pub fn one_tells_nothing(a: State, b: State, user: User, id: Text) -> Proof fails nothing {
  proved require look_alike(a, b, user.id)
  claim result

  in_a = outcome(() => panes.one(user, a, id))
  in_b = outcome(() => panes.one(user, b, id))
  proof_only(identical(in_a, in_b))
}

pub fn mine_tells_nothing(a: State, b: State, user: User) -> Proof fails nothing {
  proved require look_alike(a, b, user.id)
  claim result

  proof same_ids(a, b, user)
  in_a = outcome(() => panes.mine(user, a))
  in_b = outcome(() => panes.mine(user, b))
  proof_only(identical(in_a, in_b))
}

pub fn me_tells_nothing(a: State, b: State, user: User) -> Proof fails nothing {
  proved require look_alike(a, b, user.id)
  claim result

  in_a = outcome(() => (account.me(user, a), account.my_name(user, a)))
  in_b = outcome(() => (account.me(user, b), account.my_name(user, b)))
  proof_only(identical(in_a, in_b))
}

// ## So do their mutations, which leave the two looking alike

pub fn send_tells_nothing(
  edit a: State,
  edit b: State,
  edit tx: Tx,
  user: User,
  sheet: NewPane,
) -> Proof fails nothing {
  proved require look_alike(a, b, user.id)
  claim result

  in_a = outcome(() => sheet.save(user, edit a, edit tx))
  in_b = outcome(() => sheet.save(user, edit b, edit tx))
  proof_only(identical(in_a, in_b) and look_alike(a, b, user.id))
}

pub fn measure_tells_nothing(
  edit a: State,
  edit b: State,
  edit tx: Tx,
  user: User,
  seen: Seen<Reading>,
  length: Length,
) -> Proof fails nothing {
  proved require look_alike(a, b, user.id)
  claim result

  spec id = seen.value.pane_id
  proof measured_alike(
    a.pane_of(user.id, id),
    b.pane_of(user.id, id),
    seen.value.line,
    length,
    tx.now,
  )
  in_a = outcome(() => panes.measure(user, edit a, edit tx, seen, length))
  in_b = outcome(() => panes.measure(user, edit b, edit tx, seen, length))
  prove identical(in_a, in_b)
  prove identical(without_size(a.pane_of(user.id, id)), without_size(b.pane_of(user.id, id)))
  proof_only(identical(in_a, in_b) and look_alike(a, b, user.id))
}

pub fn describe_tells_nothing(
  edit a: State,
  edit b: State,
  edit tx: Tx,
  user: User,
  id: Text,
  change: Edit<Details>,
) -> Proof fails nothing {
  proved require look_alike(a, b, user.id)
  claim result

  spec (was_a, was_b) = (a.pane_of(user.id, id), b.pane_of(user.id, id))
  prove every name: Text {
    panes.is_name_taken(a, user.id, id, name) == panes.is_name_taken(b, user.id, id, name)
  }

  in_a = outcome(() => panes.describe(user, edit a, edit tx, id, change))
  in_b = outcome(() => panes.describe(user, edit b, edit tx, id, change))
  prove identical(in_a, in_b)
  proof {
    if in_a is :replied(details) { described_alike(was_a, was_b, details, tx.now) }
  }

  prove identical(without_size(a.pane_of(user.id, id)), without_size(b.pane_of(user.id, id)))
  proof_only(identical(in_a, in_b) and look_alike(a, b, user.id))
}

pub fn cancel_tells_nothing(
  edit a: State,
  edit b: State,
  edit tx: Tx,
  user: User,
  id: Text,
) -> Proof fails nothing {
  proved require look_alike(a, b, user.id)
  claim result

  in_a = outcome(() => panes.cancel(user, edit a, edit tx, id))
  in_b = outcome(() => panes.cancel(user, edit b, edit tx, id))
  proof_only(identical(in_a, in_b) and look_alike(a, b, user.id))
}

proof fn same_ids(a: State, b: State, user: User) {
  require look_alike(a, b, user.id)
  claim identical(access.own_ids(a, user), access.own_ids(b, user))

  same_members_sorted(access.own_ids(a, user), access.own_ids(b, user), (x, y) => x < y)
}

proof fn measured_alike(a: Pane?, b: Pane?, line: Line, length: Length, now: Moment) {
  require identical(without_size(a), without_size(b))
  claim identical(
    without_size(a?.measured(line, length, now)),
    without_size(b?.measured(line, length, now)),
  )
}

proof fn described_alike(a: Pane?, b: Pane?, details: Details, now: Moment) {
  require identical(without_size(a), without_size(b))
  claim identical(
    without_size(a?.described(details, now)),
    without_size(b?.described(details, now)),
  )
}
