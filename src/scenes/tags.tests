// Maintenance tags keep a circuit dead.
import tasks
import server/scenarios { power_loss, start, wait }
import ./helpers { command, other_token, send, steps, token, with_server }

with scenarios

test "a tag kills a circuit at once, and only the electrician can take it off" {
  with_server(() => {
    command("tower", ["SELECT 09"])
    wait(3s)
    command("electrician", ["SIGNIN {token}", "TAG north a"])
    expect steps("north") == "0 5"
    expect send("tower", "CIRCUITS").contains("supply=ok regulator=ok tagged=yes")

    expect send("tower", "UNTAG north a") == "ERR denied"
    expect send("tower", "TAG north b") == "ERR denied"
    command("electrician", ["REPAIR REGULATOR north a", "REPAIR SUPPLY a"])
    command("tower", ["SELECT off", "SELECT 27"])
    wait(10s)
    expect steps("north") == "0 5"

    command("electrician", ["UNTAG north a"])
    wait(3s)
    expect steps("north") == "5 5"
  })
}

test "one token can take off another's tag, and the other tags stay on" {
  with_server(() => {
    command("nikos", ["SIGNIN {token}", "SELECT 09", "TAG north a", "TAG north b"])
    command("eleni", ["SIGNIN {other_token}", "UNTAG north a"])
    wait(3s)
    expect steps("north") == "5 0"
  })
}

test "a tag wins a race with the tower's switch" {
  with_server(() => {
    command("electrician", ["SIGNIN {token}"])
    simulate(only: [], () => {
      _ = tasks.all(
        () => command("electrician", ["TAG center b"]),
        () => command("tower", ["SELECT 09"]),
      )
    })

    wait(3s)
    expect steps("center") == "5 0"
  })
}

// This runs many times, each with a different crash, power loss or disk fault inside `simulate`.
test "whatever fails, a tag that was confirmed keeps its circuit dead" {
  with_server(() => {
    command("electrician", ["SIGNIN {token}", "SELECT 09"])
    reply = simulate(() => {
      reply = send("electrician", "TAG north a")
      wait(1s)  // The regulators save their steps in this time.
      reply
    })

    power_loss()
    start([])
    wait(3s)
    expect steps("north") == "0 5" or (reply != "OK" and steps("north") == "5 5")
  })
}
