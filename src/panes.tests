// A customer's calls, made directly, as anyone could make them.
import server/scenarios { anonymous, wait }
import ./account { joined }
import ./main { play }

with scenarios

// The tightest width is 600, at the bottom, and the tightest height is 799, at the middle.
pub const kitchen = Readings {
  top: 602,
  across_middle: 601,
  bottom: 600,
  left: 800,
  down_middle: 799,
  right: 801,
  from_left: 1001,
  from_right: 1000,
}

pub fn named(name: Str) -> Details { Details { name, glass: :clear, message: "" } }

test "a customer sees only their own panes, with the newest first" {
  play(() => {
    (ann, bo) = (joined("ann"), joined("bo"))
    for name in ["Kitchen", "Attic", "Porch"] {
      _ = ann.send(Server.panes.send(named(name), kitchen))
      wait(1m)
    }

    expect ann.send(Server.panes.mine()).map(it => it.details.name) == ["Porch", "Attic", "Kitchen"]
    expect bo.send(Server.panes.mine()).is_empty()
  })
}

test "a visitor has to sign in to send a pane" {
  play(() => {
    expect anonymous().send(Server.panes.send(named("Kitchen"), kitchen)) fails e
      and e.kind is :signed_out
  })
}
