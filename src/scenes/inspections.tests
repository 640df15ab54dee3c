// Lighting one row by itself.
import tasks
import server/scenarios { close, send_sigterm, start, wait }
import ./helpers {
  both_closed, check_interlock_for, check_settled, check_status, check_stays_open, command,
  event_with, events, ramp_after, send, status, token, trace_row, trace_rows, with_server,
}

with scenarios

test "an inspection ramps one row up, and the lights aren't called off until it's out again" {
  with_server(() => {
    expect trace_row(ramp_after("electrician", ["SIGNIN {token}", "INSPECT north"]), "north")
      == [0, 1, 2, 3, 4].map(step => "ramping {step} {step}") + ["inspecting 5 5"]
    check_settled([0, 0, 5, 0, 0, 0, 0])
    check_status("tower", "state=inspecting inspect=north")

    expect trace_row(ramp_after("electrician", ["INSPECT off", "INSPECT off"]), "north")
      == [5, 4, 3, 2, 1].map(step => "ramping {step} {step}") + ["off 0 0"]
    check_status("tower", "")
  })
}

test "the other rows follow the tower, and so does the inspected one once it's released" {
  with_server(() => {
    command("electrician", ["SIGNIN {token}", "VISIBILITY 6000"])
    expect trace_rows(ramp_after("electrician", ["SELECT 09", "INSPECT center"])) == [
      "ramping 0000000",
      "usable 1111110",
      "usable 1112110",
      "usable 1113110",
      "usable 1114110",
      "usable 1115110",
    ]
    check_settled([1, 1, 1, 5, 1, 1, 0])
    check_status("tower", "runway=09 state=usable visibility=6000 brightness=1 inspect=center")

    command("tower", ["VISIBILITY 2000"])
    wait(3s)
    check_settled([3, 3, 3, 5, 3, 3, 0])

    command("electrician", ["INSPECT off"])
    wait(3s)
    check_settled([3, 3, 3, 3, 3, 3, 0])
  })
}

test "an inspection of a runway that's in use never interrupts `usable`" {
  with_server(() => {
    command("electrician", ["SIGNIN {token}", "VISIBILITY 9000", "SELECT 09"])
    wait(3s)
    _ = send("watcher", "WATCH")
    event = event_with("runway=09 state=usable visibility=9000 brightness=1")

    command("electrician", ["INSPECT center"])
    wait(3s)
    check_settled([1, 1, 1, 5, 1, 1, 0])
    expect events("watcher") == ["{event} inspect=center"]

    command("electrician", ["INSPECT off"])
    wait(3s)
    check_settled([1, 1, 1, 1, 1, 1, 0])
    expect events("watcher") == [event]
  })
}

test "an inspection outlasts SELECT off, and a watcher hears when another replaces it" {
  with_server(() => {
    command("electrician", ["SIGNIN {token}", "SELECT 27", "INSPECT north", "SELECT off"])
    wait(3s)
    check_settled([0, 0, 5, 0, 0, 0, 0])
    expect status("state") == "inspecting"

    _ = send("watcher", "WATCH")
    command("electrician", ["INSPECT north"])
    expect events("watcher") == []

    command("electrician", ["INSPECT south"])
    wait(3s)
    check_settled([0, 0, 0, 0, 5, 0, 0])
    expect events("watcher")
      == [event_with("state=ramping inspect=south"), event_with("state=inspecting inspect=south")]
  })
}

test "LAMPS shows an inspected row lit, but for its failed lamp" {
  with_server(() => {
    command("tower", ["VISIBILITY 9000", "FAIL LAMP approach27 3"])
    command("electrician", ["SIGNIN {token}", "INSPECT approach27"])
    wait(3s)
    listing = send("tower", "LAMPS approach27")
    expect listing.contains("approach27 3 failed ") and listing.count(" lit ") == 29
    check_status(
      "tower",
      "state=inspecting visibility=9000 brightness=1 27=marginal dark=1 inspect=approach27",
    )
  })
}

test "an inspected circuit with a failed regulator stays dead, and ramps up once it's repaired" {
  with_server(() => {
    command("electrician", ["SIGNIN {token}", "FAIL REGULATOR south b", "INSPECT south"])
    wait(3s)
    listing = send("tower", "CIRCUITS")
    expect listing.contains("south a step=5 target=5 ")
    expect listing.contains("south b step=0 target=0 ")
    check_status("tower", "state=inspecting dark=15 inspect=south {both_closed}")
    expect send("tower", "REPAIRS 09") == "OK 1\nREPAIR REGULATOR south b"

    expect trace_row(ramp_after("electrician", ["REPAIR REGULATOR south b"]), "south")
      == [0, 1, 2, 3, 4].map(step => "ramping 5 {step}") + ["inspecting 5 5"]
  })
}

test "a row with both circuits tagged can be inspected, and each comes up as its tag comes off" {
  with_server(() => {
    command("electrician", ["SIGNIN {token}", "TAG south a", "TAG south b", "INSPECT south"])
    wait(3s)
    check_status("tower", "state=inspecting dark=31 inspect=south {both_closed}")
    expect send("tower", "LAMPS south").count(" unpowered ") == 31

    command("electrician", ["UNTAG south a"])
    wait(3s)
    listing = send("tower", "CIRCUITS")
    expect listing.contains("south a step=5 target=5 ")
    expect listing.contains("south b step=0 target=0 ")
    expect status("dark") == "15"
  })
}

test "an inspection leaves the far approach dark, even if the selected one is wholly cut off" {
  with_server(() => {
    command("tower", ["VISIBILITY 2000", "SELECT 09"])
    command("tower", ["FAIL REGULATOR approach09 a", "FAIL REGULATOR approach09 b"])
    command("electrician", ["SIGNIN {token}", "INSPECT approach27"])
    wait(3s)
    check_settled([0, 3, 3, 3, 3, 3, 0])
    expect status("state") == "unusable"

    command("tower", ["SELECT 27"])
    wait(3s)
    check_settled([0, 3, 3, 3, 3, 3, 5])
    same = "visibility=2000 brightness=3 09=unusable dark=30 min09=none inspect=approach27"
    check_status("tower", "{same} runway=27 state=usable")
  })
}

test "starting an inspection needs the sign-in, and a badly formed one gets its own error first" {
  with_server(() => {
    check_stays_open("caller", [
      ("INSPECT north", "ERR denied"),
      ("INSPECT off", "OK"),
      ("INSPECT nowhere", "ERR missing"),
      ("INSPECT", "ERR args"),
      ("INSPECT north a", "ERR args"),
    ])

    expect status("state") == "off" and not send("caller", "STATUS").contains("inspect")
  })
}

test "the tower can end an inspection that was forgotten, but can't move it" {
  with_server(() => {
    command("electrician", ["SIGNIN {token}", "INSPECT approach27"])
    command("tower", ["VISIBILITY 9000", "SELECT 27"])
    wait(3s)
    expect send("tower", "INSPECT north") == "ERR denied"
    check_settled([0, 1, 1, 1, 1, 1, 5])

    expect trace_row(ramp_after("tower", ["INSPECT off", "INSPECT off"]), "approach27")
      == ["usable 5 5", "usable 4 4", "usable 3 3", "usable 2 2", "usable 1 1"]

    changes = "runway=27 state=usable visibility=9000 brightness=1"
    check_status("tower", changes)
    send_sigterm()
    start([])
    check_status("after", changes)
  })
}

test "an inspection outlasts its connection and a restart" {
  with_server(() => {
    command("electrician", ["SIGNIN {token}", "INSPECT threshold09"])
    close("electrician")
    send_sigterm()
    start([])
    wait(3s)
    check_settled([0, 5, 0, 0, 0, 0, 0])
    expect status("state") == "inspecting"
    expect send("after", "STATUS").ends_with(" inspect=threshold09")
  })
}

test "the tower wins a race with an inspection of the far approach, which is lit after it" {
  with_server(() => {
    command("electrician", ["SIGNIN {token}", "VISIBILITY 2000"])
    simulate(only: [], () => {
      _ = tasks.all(
        () => command("electrician", ["INSPECT approach27"]),
        () => command("tower", ["SELECT 09"]),
      )
    })

    wait(3s)
    check_settled([3, 3, 3, 3, 3, 3, 0])
    expect status("state") == "usable" and status("inspect") == "approach27"

    command("tower", ["SELECT off"])
    check_interlock_for(beats: 3 + 5)  // One approach fades out, and the other comes up.
    check_settled([0, 0, 0, 0, 0, 0, 5])
  })
}
