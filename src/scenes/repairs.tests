// Listing the repairs, and reporting them done.
import server/scenarios { wait }
import ../layout { Row }
import ./helpers {
  both_marginal, check_status, check_stays_open, command, send, status, steps, token, with_server,
}

with scenarios

test "only the electrician can reopen a runway by reporting a repair" {
  with_server(() => {
    command("electrician", ["SIGNIN {token}"])
    command("tower", ["SELECT 09", "FAIL LAMP north 7", "FAIL LAMP north 8"])
    check_stays_open("tower", [
      ("REPAIR LAMP north 8", "ERR denied"),
      ("REPAIR REGULATOR north a", "ERR denied"),
      ("REPAIR SUPPLY b", "ERR denied"),
      ("REPAIR LAMP north 32", "ERR missing"),
      ("REPAIR LAMP north", "ERR args"),
    ])

    wait(3s)
    expect send("tower", "REPAIRS 09") == "OK 1\nREPAIR LAMP north 8"
    expect status("state") == "unusable"

    command("electrician", ["REPAIR LAMP north 8"])
    check_status("tower", "runway=09 state=usable dark=1 {both_marginal}")
  })
}

test "sending the listed repairs back makes the runway usable" {
  with_server(() => {
    command("electrician", ["SIGNIN {token}", "SELECT 27", "TAG south b"])
    command("tower", ["FAIL SUPPLY a", "FAIL REGULATOR center b", "FAIL REGULATOR approach09 b"])
    command("tower", ["FAIL LAMP north 4", "FAIL LAMP north 5", "FAIL LAMP north 6"])
    listing = send("electrician", "REPAIRS 27")
    expect listing.lines() == [
      "OK 4",
      "REPAIR LAMP north 5",
      "REPAIR REGULATOR center b",
      "REPAIR SUPPLY a",
      "UNTAG south b",
    ]

    for job in listing.lines()[1..] {
      expect status("state") == "unusable"
      command("electrician", [job])
    }

    wait(3s)
    expect status("state") == "usable"
    expect send("electrician", "REPAIRS 27") == "OK 0"
  })
}

test "the repairs mend a supply, and leave the tags on, if that's enough" {
  with_server(() => {
    command("electrician", ["SIGNIN {token}"])
    for index, row in Row.all {
      total = [15, 6, 16, 30, 16, 6, 15][index]
      command("electrician", ["LIMIT {row.name} {total} 1", "TAG {row.name} a"])
    }

    command("electrician", ["FAIL SUPPLY b"])
    expect send("electrician", "REPAIRS 09") == "OK 1\nREPAIR SUPPLY b"

    command("electrician", ["REPAIR SUPPLY b"])
    expect send("electrician", "STATUS")
      .ends_with("09=marginal 27=marginal dark=104 min09=0 min27=0")
    expect send("electrician", "CIRCUITS").count("tagged=yes") == 7
  })
}

test "the repairs take a tag off only while the limit can't bear its dead circuit" {
  with_server(() => {
    command("electrician", ["SIGNIN {token}", "TAG north a", "FAIL REGULATOR north b"])
    expect send("electrician", "REPAIRS 09") == "OK 2\nREPAIR REGULATOR north b\nUNTAG north a"

    command("electrician", ["LIMIT north 16 1"])
    expect send("electrician", "REPAIRS 09") == "OK 1\nREPAIR REGULATOR north b"
  })
}

test "the repairs take a tag off sooner than change a lamp" {
  with_server(() => {
    command("electrician", ["SIGNIN {token}", "LIMIT north 17 2", "TAG north a"])
    command("electrician", ["FAIL LAMP north 8"])
    expect send("electrician", "REPAIRS 09") == "OK 1\nUNTAG north a"
  })
}

test "the repairs don't list the tag that the work needs, but once it's hung they list its UNTAG" {
  with_server(() => {
    command("tower", ["SELECT 09", "FAIL LAMP north 7", "FAIL LAMP north 8"])
    wait(3s)
    expect send("tower", "REPAIRS 09") == "OK 1\nREPAIR LAMP north 8"
    expect steps("north") == "5 5"

    command("electrician", ["SIGNIN {token}", "TAG north b"])
    expect status("dark") == "16"
    expect send("electrician", "REPAIRS 09") == "OK 2\nREPAIR LAMP north 8\nUNTAG north b"

    command("electrician", ["REPAIR LAMP north 8", "UNTAG north b"])
    expect status("state") == "ramping"
    wait(3s)
    check_status("tower", "runway=09 state=usable dark=1 {both_marginal}")
  })
}
