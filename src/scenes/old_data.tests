// Data that earlier versions saved still opens, with the same meaning.
import server/scenarios { power_loss, start }
import ./helpers { check_status, command, limits_of, send, status, token, with_server }

with scenarios

// Each set is a data folder that an earlier version saved. The empty space at the end of its log
// has been cut off.
fn with_data(set: [(Str, [u8])], scenario: fn()) {
  paths = set.map(file => "data/{file.0}")
  with_server(files: List.filled_by(set.size, at => (paths[at][..], set[at].1)), scenario)
}

// Saved while a total could be a whole row, after LIMIT north 31 31, LIMIT south 9 3, TAG north a
// and FAIL REGULATOR north b.
const whole_row_total = embed "../../test/old_data/whole_row_total/"

test "a saved total of a whole row counts as one less, and all else that was saved is kept" {
  with_data(whole_row_total, () => {
    rows = send("tower", "ROWS").lines().map(line => Text(line))
    expect rows.has("north unusable dark=31/30 together=31/31")
    expect rows.has("south usable dark=0/9 together=0/3")
    expect status("09") == "unusable" and status("27") == "unusable"
    expect send("tower", "CIRCUITS")
      .contains("north a step=0 target=0 supply=ok regulator=ok tagged=yes")
    expect send("tower", "REPAIRS 09") == "OK 1\nREPAIR REGULATOR north b"

    expect limits_of("tower", "north", in_all: 7)
      == ["north from=0 total=30 together=31 applies=yes"]
    command("electrician", ["SIGNIN {token}", "LIMIT north 30 31 FROM 800"])
    power_loss()
    start([])
    expect limits_of("after", "north", in_all: 8) == [
      "north from=0 total=30 together=31 applies=yes",
      "north from=800 total=30 together=31 applies=no",
    ]
  })
}

// Saved by the last version with one limit to a row, after LIMIT south 9 3, TAG north a and
// VISIBILITY 6000.
const single_limit = embed "../../test/old_data/single_limit/"

test "data that has one limit to a row still opens" {
  with_data(single_limit, () => {
    expect status("visibility") == "6000"
    expect limits_of("tower", "south", in_all: 7) == ["south from=0 total=9 together=3 applies=yes"]
    expect send("tower", "ROWS").lines().has("south usable dark=0/9 together=0/3")
    expect send("tower", "CIRCUITS")
      .contains("north a step=0 target=0 supply=ok regulator=ok tagged=yes")
  })
}

// Saved by the last version without inspections, after LIMIT north 16 1 FROM 1500, VISIBILITY 2000
// and SELECT 27.
const no_inspection = embed "../../test/old_data/no_inspection/"

test "data from before inspections opens with none" {
  with_data(no_inspection, () => {
    expect limits_of("tower", "north", in_all: 8) == [
      "north from=0 total=4 together=1 applies=no",
      "north from=1500 total=16 together=1 applies=yes",
    ]
    check_status("tower", "runway=27 state=usable visibility=2000 brightness=3")
  })
}
