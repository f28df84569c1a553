import server/access_test { Customer }
import server/scenarios { anonymous }
import server/two_worlds
import ../share/details { GlassKind }
import ./account { joined, signed_in }
import ./helpers/openings { kitchen, named }
import ./helpers/outsiders { Sequel, ask_about, follow_approval, try_each_step }
import ./helpers/steps { approve_now, glazier, measure_again, send_pane }
import ./main { play }
import ./panes
import ./people { invited }

// This fails if a user can see or change what's another's, or use what's only for staff. It finds
// each export by itself.
test "each route keeps users apart" with scenarios {
  set_time_limit(5m)
  access_test.run(play, set_up_users, [
    :shared("/_calls/account/join"),
    :shared("/_calls/reset/*"),
  ])
}

// This plays a scene twice, changing only
// a secret, and fails if any route then sends an outsider something different.
test "only staff can tell what a member's email address is" with scenarios {
  set_time_limit(5m)
  two_worlds.run(play, worlds => {
    (admin, (bo, _)) = (signed_in("admin"), invited("bo"))
    _ = worlds.secretly_either(
      owner: admin,
      outsiders: [bo, anonymous()],
      () => admin.post_call(Server.people.invite("Ann", "ann@example.com", :customer)),
      () => admin.post_call(Server.people.invite("Ann", "amy@example.com", :customer)),
    )
    try_each_step(bo)
  })
}

test "a customer can't tell that someone else has sent a pane" with scenarios {
  set_time_limit(5m)
  two_worlds.run(play, worlds => {
    (ann, bo) = (joined("ann"), invited("bo").0)
    _ = worlds.secretly(owner: ann, outsiders: [bo, anonymous()], () => {
      ann.post_call(Server.panes.send(named("Landing"), kitchen))
    })

    try_each_step(bo)
  })
}

test "nor what has become of someone else's pane since it was approved" with scenarios {
  set_time_limit(5m)
  sequel = each(Sequel.cut, :withdrawn, :sent_back, :turned_away)
  two_worlds.run(play, worlds => {
    (gil, ann, bo) = (glazier(), joined("ann"), invited("bo").0)
    sent = worlds.secretly(owner: ann, outsiders: [bo, anonymous()], () => {
      reply = ann.post_call(Server.panes.send(named("Landing"), kitchen))
      id = copy ann.send(Server.panes.mine())[0].id
      approve_now(gil, id)
      follow_approval(gil, ann, id, sequel)
      reply
    })

    ask_about(bo, sent.body.replace("\"", ""))
    try_each_step(bo)
  })
}

// List what a lower role may use after `except`, so that a route that's added later is refused too.
const only_for_admins = """
  /_calls/people/* except /_calls/people/list /_calls/people/invite /_calls/people/withdraw
  /_calls/people/set_disabled
  """

// This is called for each of two users, on one server. If the test can't make an export work, it
// prints a line to add here, and a release waits for that.
fn set_up_users(name: Str) -> Customer {
  (user, signed_out, admin) = (joined(name), joined("old-{name}"), signed_in("admin"))
  expect signed_out.post("/_calls/sign_out", "").status() == 204
  id = send_pane(user, "{name}'s kitchen", kitchen)
  measure_again(user, id, :top, 603)
  for kind in [GlassKind.obscured, :safety] {
    _ = send_pane(user, "{name}'s {kind.name} door", kitchen, kind, :door)
  }

  ((clerk, _), (leaver, leaver_id)) =
    (invited("clerk-{name}", :glazier), invited("left-{name}", :glazier))
  Customer {
    people: [user],
    staff: [copy admin, copy clerk],  // They may see every user's data.
    staff_only: [
      "/_calls/people/*",
      "/_calls/bench/*",
      "/_calls/cutting_list/*",
      "/_calls/workshop/*",
      "/_calls/samples/*",
    ],
    refused: [(signed_out, "/_calls/account/my_name"), (clerk, only_for_admins)],
    leavers: [(leaver, admin.new_call(Server.people.set_disabled(leaver_id, true)))],
  }
}
