// What was confirmed is kept through crashes, power failures and failed writes.
import server/scenarios { power_loss, start }
import ./helpers { command, send, status, survey, token, with_server }

with scenarios

test "whatever fails, an inspection that was confirmed is kept, and so is its end" {
  (request, inspected) = each(("INSPECT south", "south"), ("INSPECT off", ""))
  with_server(() => {
    command("electrician", ["SIGNIN {token}", "INSPECT north"])
    reply = simulate(() => send("electrician", request))
    power_loss()
    start([])
    expect status("inspect") == inspected or (reply != "OK" and status("inspect") == "north")
  })
}

test "whatever fails, a confirmed limit, failure, repair or untag is kept, and nothing else changes" {
  set_time_limit(120s)
  (request, undo) = each(
    ("LIMIT south 9 3", "LIMIT south 6 2"),
    ("LIMIT south 9 3 FROM 800", "UNLIMIT south FROM 800"),
    ("UNLIMIT center FROM 800", "LIMIT center 9 3 FROM 800"),
    ("FAIL LAMP south 8", "REPAIR LAMP south 8"),
    ("REPAIR LAMP south 7", "FAIL LAMP south 7"),
    ("UNTAG north a", "TAG north a"),
  )
  with_server(() => {
    command("electrician", ["SIGNIN {token}", "TAG north a", "TAG center b"])
    command("electrician", ["LIMIT south 6 2", "FAIL LAMP south 7", request])
    done = survey("electrician")
    command("electrician", [undo])
    not_done = survey("electrician")
    expect done != not_done

    reply = simulate(() => send("electrician", request))
    power_loss()
    start([])
    seen = survey("after")
    expect seen == done or (reply != "OK" and seen == not_done)

    // It's safe to send it again, whether or not it was saved.
    command("after", ["SIGNIN {token}", request])
    expect survey("after") == done
  })
}
