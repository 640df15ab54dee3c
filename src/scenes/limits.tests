// Setting limits, and judging by them in any weather.
import tasks
import server/scenarios { send_sigterm, start, wait }
import ../layout { Row }
import ./helpers {
  both_closed, both_marginal, check_status, check_stays_open, command, event_with, events,
  limits_of, send, status_with, token, with_server,
}

with scenarios

// ## Limits from 0

test "a limit needs the sign-in, and a badly formed one gets its own error first" {
  with_server(() => {
    expect send("caller", "LIMIT north 8 2") == "ERR denied"
    expect send("caller", "LIMIT nowhere 1 1") == "ERR missing"
    expect send("caller", "LIMIT north 31 1") == "ERR range"
    expect send("caller", "LIMIT north 8") == "ERR args"
    expect send("caller", "ROWS").lines().has("north usable dark=0/4 together=0/1")

    command("caller", ["SIGNIN {token}", "LIMIT north 8 2"])
    expect send("caller", "ROWS").lines().has("north usable dark=0/8 together=0/2")

    send_sigterm()
    start([])
    expect send("after", "ROWS").lines().has("north usable dark=0/8 together=0/2")
  })
}

test "the tower can't reopen a closed runway, even while the electrician is signed in" {
  with_server(() => {
    command("tower", ["SELECT 09", "FAIL LAMP north 7", "FAIL LAMP north 8"])
    command("electrician", ["SIGNIN {token}"])
    expect send("tower", "LIMIT north 4 2") == "ERR denied"
    check_status("tower", "runway=09 state=unusable dark=2 {both_closed}")
  })
}

test "when the tower and the electrician send a limit at once, only the electrician's counts" {
  with_server(() => {
    simulate(only: [], () => {
      _ = tasks.all(
        () => command("electrician", ["SIGNIN {token}", "LIMIT north 2 1"]),
        () => { expect send("tower", "LIMIT north 9 9") == "ERR denied" },
      )
    })

    expect send("tower", "ROWS").lines().has("north usable dark=0/2 together=0/1")
  })
}

test "a total has to be less than the row's number of lamps, and `together` may equal it" {
  with_server(() => {
    command("electrician", ["SIGNIN {token}"])
    for limit in ["north 31 1", "threshold09 12 12", "north 30 32"] {
      expect send("electrician", "LIMIT {limit}") == "ERR range"
    }

    command("electrician", ["LIMIT north 30 31"])
    command("electrician", ["FAIL REGULATOR north a", "FAIL REGULATOR north b"])
    expect send("electrician", "ROWS").lines().has("north unusable dark=31/30 together=31/31")
  })
}

test "the highest limits don't excuse a black runway" {
  with_server(() => {
    command("electrician", ["SIGNIN {token}"])
    for row in Row.all {
      command("electrician", ["LIMIT {row.name} {row.lamps - 1} {row.lamps}"])
    }

    command("electrician", ["SELECT 09", "FAIL SUPPLY a", "FAIL SUPPLY b"])
    check_status("electrician", "runway=09 state=unusable dark=205 {both_closed}")
    expect send("electrician", "REPAIRS 09") == "OK 1\nREPAIR SUPPLY b"
  })
}

// ## Limits for better weather

test "a dead circuit is allowed from its limit's start, and closes the runway a meter below it" {
  with_server(() => {
    command("electrician", ["SIGNIN {token}", "LIMIT center 30 1 FROM 3000"])
    command("tower", ["VISIBILITY 3000", "SELECT 09", "FAIL REGULATOR center a"])
    wait(3s)
    same = "runway=09 dark=30 min09=3000 min27=3000"
    check_status("tower", "{same} state=usable visibility=3000 brightness=2 {both_marginal}")
    expect send("tower", "REPAIRS 09") == "OK 0"

    closed = "{same} state=unusable visibility=2999 brightness=3 09=unusable 27=unusable"
    expect send("tower", "VISIBILITY 2999\nSTATUS") == "OK\nOK {status_with(closed)}"
    expect send("tower", "REPAIRS 09") == "OK 1\nREPAIR REGULATOR center a"
  })
}

test "a direction's least visibility is the greatest that one of its rows needs" {
  with_server(() => {
    command("electrician", ["SIGNIN {token}", "LIMIT north 16 1 FROM 1500"])
    command("electrician", ["LIMIT approach27 15 1 FROM 5000", "TAG north a"])
    command("tower", ["FAIL REGULATOR approach27 b", "VISIBILITY 2000"])
    expect send("tower", "STATUS")
      .ends_with("09=marginal 27=unusable dark=31 min09=1500 min27=5000")

    command("tower", ["FAIL LAMP approach09 3", "FAIL LAMP approach09 4"])
    expect send("tower", "STATUS")
      .ends_with("09=unusable 27=unusable dark=33 min09=none min27=5000")
  })
}

test "a limit is refused if better weather would be judged more strictly" {
  with_server(() => {
    command("electrician", ["SIGNIN {token}", "LIMIT north 16 2 FROM 3000"])
    for limit in ["15 3 FROM 5000", "20 1 FROM 5000", "17 1", "3 2 FROM 3000"] {
      expect send("electrician", "LIMIT north {limit}") == "ERR order"
    }

    command("electrician", ["LIMIT north 8 1 FROM 3000", "LIMIT north 8 1 FROM 0"])
    expect limits_of("tower", "north", in_all: 8) == [
      "north from=0 total=8 together=1 applies=yes",
      "north from=3000 total=8 together=1 applies=no",
    ]
  })
}

test "a plain LIMIT leaves an easier one for better weather in force, until that's removed" {
  with_server(() => {
    command("electrician", ["SIGNIN {token}", "LIMIT north 8 2", "LIMIT north 16 2 FROM 1500"])
    command("tower", ["VISIBILITY 2000", "SELECT 09", "FAIL LAMP north 7", "FAIL LAMP north 8"])
    command("electrician", ["LIMIT north 4 1"])
    wait(3s)
    same = "runway=09 visibility=2000 brightness=3 dark=2"
    open = "{same} state=usable {both_marginal} min09=1500 min27=1500"
    check_status("tower", open)
    expect send("watcher", "WATCH").lines() == ["OK", event_with(open)]

    command("electrician", ["UNLIMIT north FROM 1500"])
    expect events("watcher") == [event_with("{same} state=unusable {both_closed}")]
  })
}

test "LIMITS goes by row and then by start, in whatever order they were set" {
  with_server(() => {
    command("electrician", ["SIGNIN {token}", "LIMIT north 16 1 FROM 1500"])
    command("electrician", ["LIMIT approach09 5 2 FROM 900", "LIMIT north 6 1 FROM 800"])
    command("tower", ["VISIBILITY 800"])
    expect send("tower", "LIMITS").lines() == [
      "OK 10",
      "approach09 from=0 total=4 together=1 applies=yes",
      "approach09 from=900 total=5 together=2 applies=no",
      "threshold09 from=0 total=1 together=1 applies=yes",
      "north from=0 total=4 together=1 applies=no",
      "north from=800 total=6 together=1 applies=yes",
      "north from=1500 total=16 together=1 applies=no",
      "center from=0 total=8 together=1 applies=yes",
      "south from=0 total=4 together=1 applies=yes",
      "threshold27 from=0 total=1 together=1 applies=yes",
      "approach27 from=0 total=4 together=1 applies=yes",
    ]
  })
}

test "a row may have five limits, and `order` comes before `many`" {
  with_server(() => {
    command("electrician", ["SIGNIN {token}"])
    for from in [550, 800, 1_500, 9_999] { command("electrician", ["LIMIT north 5 1 FROM {from}"]) }

    expect send("electrician", "LIMIT north 5 1 FROM 3000") == "ERR many"
    expect send("electrician", "LIMIT north 6 1 FROM 3000") == "ERR order"
    command("electrician", ["LIMIT north 6 1 FROM 9999", "LIMIT north 4 1"])

    // Removing one makes room for another.
    command("electrician", ["UNLIMIT north FROM 800", "UNLIMIT north FROM 800"])
    command("electrician", ["LIMIT north 5 1 FROM 3000"])
    send_sigterm()
    start([])
    expect limits_of("after", "north", in_all: 11) == [
      "north from=0 total=4 together=1 applies=yes",
      "north from=550 total=5 together=1 applies=no",
      "north from=1500 total=5 together=1 applies=no",
      "north from=3000 total=5 together=1 applies=no",
      "north from=9999 total=6 together=1 applies=no",
    ]
  })
}

test "a badly formed line gets its own error, then `denied`, and neither changes a limit" {
  with_server(() => {
    check_stays_open("caller", [
      ("LIMIT north 1 1 FROM 800", "ERR denied"),
      ("UNLIMIT north FROM 800", "ERR denied"),
      ("LIMIT north 31 1 FROM 800", "ERR range"),
      ("LIMIT north 5 1 FROM 10000", "ERR range"),
      ("UNLIMIT north FROM 0", "ERR range"),
      ("ROWS AT fog", "ERR range"),
      ("UNLIMIT north 800", "ERR args"),
      ("LIMIT north 5 1 AT 800", "ERR args"),
      ("LIMITS north", "ERR args"),
      ("UNLIMIT nowhere FROM 800", "ERR missing"),
    ])

    expect send("caller", "LIMITS").lines()[..2]
      == ["OK 7", "approach09 from=0 total=4 together=1 applies=yes"]
  })
}

test "of two limits that are sent at once and can't both stand, just one is accepted" {
  (rival, refusal) = each(("5 1 FROM 900", "ERR order"), ("9 1 FROM 900", "ERR many"))
  with_server(() => {
    for panel in ["panel-0", "panel-1"] { command(panel, ["SIGNIN {token}"]) }
    for from in 1..=3 { command("panel-0", ["LIMIT north 4 1 FROM {from}"]) }

    replies = simulate(only: [], () => {
      tasks.map_index(2, i => send("panel-{i}", "LIMIT north {["9 1 FROM 800", rival][i]}"))
    })

    expect replies.sorted() == [refusal, "OK"]
    expect limits_of("tower", "north", in_all: 11)[4]
      .starts_with(if replies[0] == "OK" { "north from=800 " } else { "north from=900 " })
  })
}

// ## Forecasts

test "a watcher hears nothing of a forecast, but hears when a least visibility changes" {
  with_server(() => {
    command("electrician", ["SIGNIN {token}", "LIMIT north 6 2 FROM 1500", "VISIBILITY 9000"])
    command("electrician", ["FAIL LAMP north 7", "FAIL LAMP north 8"])
    _ = send("watcher", "WATCH")
    expect send("tower", "ROWS").lines().has("north marginal dark=2/6 together=2/2 critical=6,9")
    expect send("tower", "REPAIRS 09") == "OK 0"
    expect send("tower", "ROWS AT 1499").lines().has("north unusable dark=2/4 together=2/1")
    expect send("tower", "REPAIRS 09 AT 1499") == "OK 1\nREPAIR LAMP north 8"
    expect events("watcher") == []

    command("electrician", ["LIMIT north 6 2 FROM 800"])
    expect events("watcher")
      == [event_with("visibility=9000 brightness=1 dark=2 min09=800 min27=800 {both_marginal}")]
  })
}

test "no weather excuses a row that's wholly dark" {
  with_server(() => {
    command("electrician", ["SIGNIN {token}", "LIMIT north 30 31 FROM 1500"])
    command("electrician", ["TAG north a", "FAIL REGULATOR north b"])
    expect send("tower", "STATUS").ends_with("dark=31 min09=none min27=none")
    expect send("tower", "REPAIRS 27 AT 20000") == "OK 1\nREPAIR REGULATOR north b"
    expect send("tower", "REPAIRS 27") == "OK 2\nREPAIR REGULATOR north b\nUNTAG north a"
  })
}
