// Brightness, failures, and what the tower is told of the lights.
import tasks
import server/scenarios { power_loss, set_disk_fault, start, wait }
import ./helpers {
  check_interlock_for, check_status, command, event_with, events, ramp_after, send, status, steps,
  token, trace_row, trace_rows, with_server,
}

with scenarios

// ## Brightness

test "the visibility sets the brightness, and survives a power failure" {
  with_server(() => {
    expect status("brightness") == "5"
    command("tower", ["VISIBILITY 2000"])
    expect status("brightness") == "3"

    power_loss()
    start([])
    expect send("after", "STATUS").contains("visibility=2000 brightness=3")
  })
}

test "circuits ramp up a step at a time, follow the visibility, and ramp down" {
  with_server(() => {
    expect trace_row(ramp_after("tower", ["VISIBILITY 2000", "SELECT 09"]), "north")
      == ["ramping 0 0", "ramping 1 1", "ramping 2 2", "usable 3 3"]
    expect steps("approach09") == "3 3" and steps("approach27") == "0 0"

    command("tower", ["VISIBILITY 300"])
    wait(1s)
    expect steps("center") == "5 5"

    command("tower", ["SELECT off"])
    wait(2500ms)
    expect send("tower", "CIRCUITS").count("step=0") == 14
  })
}

test "while two panels fight over the direction, both approaches are never on" {
  with_server(() => {
    command("tower", ["SELECT 09"])
    wait(1s)
    simulate(only: [], () => {
      _ = tasks.map(["09", "27"], direction => command(direction, ["SELECT {direction}"]))
    })

    command("tower", ["SELECT 27"])
    check_interlock_for(beats: 10)
    expect steps("approach09") == "0 0" and steps("approach27") == "5 5"
  })
}

// ## Failures

test "a failed supply darkens every other lamp at once, and a repaired one ramps up again" {
  with_server(() => {
    command("tower", ["SELECT 09"])
    wait(3s)
    command("tower", ["FAIL SUPPLY b", "FAIL LAMP north 3", "FAIL REGULATOR south a"])
    expect steps("north") == "5 0" and steps("south") == "0 0"
    expect send("tower", "CIRCUITS").contains("south a step=0 target=0 supply=ok regulator=failed")
    expect send("tower", "LAMPS north").lines()[..4] == [
      "OK 31",
      "north 1 lit circuit=a east=0 north=24",
      "north 2 unpowered circuit=b east=60 north=24",
      "north 3 failed circuit=a east=120 north=24",
    ]
    expect send("tower", "LAMPS approach27").contains("29 off circuit=a east=2670 north=0")

    command("electrician", ["SIGNIN {token}", "REPAIR SUPPLY b"])
    expect steps("north") is "5 0" | "5 1"
    wait(2500ms)
    expect steps("north") == "5 5" and steps("south") == "0 5"
  })
}

// ## Usability

test "the runway isn't called usable until its lights have come up" {
  with_server(() => {
    check_status("tower", "")
    command("tower", ["SELECT 27"])
    expect status("state") == "ramping"
    wait(3s)
    expect status("state") == "usable"
  })
}

test "the tower is told `ramping` while the lights are too dim, and not while they're dimming" {
  with_server(() => {
    command("tower", ["SELECT 09"])
    wait(3s)
    expect trace_rows(ramp_after("tower", ["VISIBILITY 9000"]))
      == ["usable 5555550", "usable 4444440", "usable 3333330", "usable 2222220", "usable 1111110"]
    expect trace_rows(ramp_after("tower", ["VISIBILITY 799"])) == [
      "ramping 1111110",
      "ramping 2222220",
      "ramping 3333330",
      "ramping 4444440",
      "usable 5555550",
    ]
    expect trace_rows(ramp_after("tower", ["SELECT 27"]))
      == List.filled_by(10, beat => "ramping {max(5 - beat, 0)}55555{max(beat - 5, 0)}")
        + ["usable 0555555"]
    expect trace_rows(ramp_after("tower", ["SELECT off"]))
      == List.filled_by(5, beat => "ramping 0" + "{5 - beat}".repeat(6)) + ["off 0000000"]
  })
}

test "the lights aren't called off until they're out, however long the disk holds them up" {
  with_server(() => {
    command("tower", ["SELECT 09"])
    wait(3s)
    command("tower", ["SELECT off"])
    set_disk_fault(:error)
    wait(10s)
    expect steps("north") == "5 5"
    expect send("watcher", "WATCH").contains("EVENT runway=off state=ramping")

    set_disk_fault(:ok)
    wait(10s)
    expect steps("north") == "0 0"
    expect events("watcher") == [event_with("")]
  })
}

test "two dark neighbors close a direction, until the user's limit allows them" {
  with_server(() => {
    command("tower", ["SELECT 09", "FAIL LAMP approach09 7", "FAIL LAMP approach09 8"])
    wait(3s)
    check_status("tower", "runway=09 state=unusable 09=unusable dark=2 min09=none")
    expect send("tower", "ROWS").contains("approach09 unusable dark=2/4 together=2/1")

    command("electrician", ["SIGNIN {token}", "LIMIT approach09 5 4"])
    expect status("state") == "usable"
    command("electrician", ["LIMIT approach09 1 4"])
    expect status("state") == "unusable"
  })
}

test "callers that report the same failure at once have it counted once" {
  with_server(() => {
    simulate(only: [], () => {
      _ = tasks.map_index(3, i => command("panel-{i}", ["FAIL LAMP center {[5, 5, 9][i]}"]))
    })

    expect status("dark") == "2"
  })
}

test "a direction is marginal before it closes, even with the lights off" {
  with_server(() => {
    command("tower", ["FAIL LAMP approach27 12"])
    expect status("09") == "usable" and status("27") == "marginal"
    expect send("tower", "ROWS")
      .ends_with("approach27 marginal dark=1/4 together=1/1 critical=11,13")
  })
}
