// A caller that hangs up still has its lines obeyed.
import server/scenarios {
  checkpoint, close, send_sigterm, set_disk_fault, start, wait, write_bytes_until,
}
import ../layout { Row }
import ./helpers {
  both_closed, both_marginal, check_status, command, is_dropped_within, send, status, survey, token,
  with_server,
}

with scenarios

// Sends this in one write on a new connection, and closes it at once with nothing read.
fn send_and_hang_up(batch: Str) {
  _ = write_bytes_until("batch", batch, 0s, _ => true)
  close("batch")
}

fn as_lines(requests: [Text]) -> Text { requests.map(request => "{request}\n").join("") }

test "a caller that hangs up has all its failures recorded, even if it's a watcher" {
  with_server(() => {
    command("tower", ["SELECT 09"])
    lamps: List<Text> = ["south 3", "center 9", "north 7", "north 8"]
    send_and_hang_up(as_lines(lamps.map(lamp => "FAIL LAMP {lamp}")))
    wait(3s)
    check_status("tower", "runway=09 state=unusable dark=4 {both_closed}")

    send_and_hang_up("WATCH\n" + as_lines(List.filled_by(59, i => "FAIL LAMP center {i + 1}")))
    wait(3s)
    expect status("dark") == "62"

    send_sigterm()
    start([])
    expect send("after", "STATUS").contains(" dark=62 ")
  })
}

test "a caller that hangs up has its tags hung, but for one on an unfinished line" {
  with_server(() => {
    command("tower", ["SELECT 09"])
    send_and_hang_up("SIGNIN {token}\nTAG north a\nTAG north b\nTAG south a")
    wait(3s)
    listing = send("tower", "CIRCUITS")
    for supply in ["a", "b"] {
      expect listing.contains("north {supply} step=0 target=0 supply=ok regulator=ok tagged=yes")
    }

    expect listing.contains("south a step=5 target=5 supply=ok regulator=ok tagged=no")
  })
}

test "after a hang-up, a refusal doesn't stop the later lines, and an unknown command does" {
  with_server(() => {
    send_and_hang_up(as_lines([
      "FAIL LAMP north 1",
      "FAIL LAMP north 3",
      "TAG south a",
      "FAIL LAMP north 5",
      "NONSENSE",
      "FAIL LAMP north 7",
    ]))
    wait(3s)
    expect send("tower", "CIRCUITS").count("tagged=no") == 14
    check_status("tower", "dark=3 {both_marginal}")
  })
}

test "after a hang-up too, a line may have 1,024 bytes before its ending, and no more" {
  ending = each("\n", "\r\n")
  with_server(() => {
    send_and_hang_up(
      as_lines(["VISIBILITY 1", "VISIBILITY 2", "VISIBILITY 3"])
        + "{"VISIBILITY 7".pad_end(1_024)}{ending}"
        + "{"VISIBILITY 8".pad_end(1_025)}{ending}VISIBILITY 9\n"
    )
    wait(1s)
    expect status("visibility") == "7"
  })
}

test "a caller that hangs up may have sent 60 lines of the greatest length" {
  with_server(() => {
    requests = [Text("WATCH")] + List.filled_by(59, i => "FAIL LAMP center {i + 1}")
    send_and_hang_up(as_lines(requests.map(request => request.pad_end(1_024))))
    wait(3s)
    expect status("dark") == "59"
  })
}

test "a shutdown finishes the batch of a caller that has hung up" {
  opening = each("STATUS", "WATCH")
  with_server(() => {
    set_disk_fault(:slow(20ms))
    send_and_hang_up("{opening}\n" + as_lines(List.filled_by(59, i => "FAIL LAMP center {i + 1}")))
    wait(each(0ms, 10ms, 300ms))
    send_sigterm()
    start([])
    expect status("dark") == "59"
  })
}

test "a change that can't be saved stops the later lines of a caller that has hung up" {
  with_server(() => {
    set_disk_fault(:error)
    since = checkpoint()
    send_and_hang_up("STATUS\n".repeat(3) + "FAIL LAMP north 1\nFAIL LAMP north 3\n")
    wait(3s)
    expect since.log_lines().count(line => line.contains("can't save a change")) == 1
    expect status("dark") == "0"
  })
}

test "a caller that's dropped for not reading hasn't hung up, so its later lines aren't obeyed" {
  with_server(() => {
    _ = write_bytes_until("stalled", "LAMPS center\n".repeat(200) + "SELECT 09\n", 0s, _ => true)
    wait(65s)
    expect is_dropped_within("stalled", "", 1s)
    expect status("runway") == "off"
  })
}

// ## Drawn batches

// A batch has every kind of line that's answered, and may have one that closes the connection.
type BatchLine = failure | report | tag | untag | limit | sign_in | watch | listing | bad_number
type ClosingLine = unknown | blank | not_text | wrong_token | too_long

// Padded lines make a batch that's more than the server reads at once.
data BatchEntry { line: BatchLine, is_padded: Bool, has_crlf: Bool }

// Each line depends on its place, so it shows if one is lost or obeyed out of turn.
fn BatchEntry.text(self, place: Size) -> Text {
  request: Text = match @line {
    :failure => "FAIL LAMP center {place + 1}"
    :report => "VISIBILITY {place + 1}"
    :tag => "TAG {Row.all[place % 3].name} a"
    :untag => "UNTAG {Row.all[place % 3].name} a"
    :limit => "LIMIT north 5 1 FROM {place + 1}"
    :sign_in => "SIGNIN {token}"
    :watch => "WATCH"
    :listing => "ROWS"
    :bad_number => "VISIBILITY fog"
  }

  request.pad_end(if @is_padded { 1_024 } else { 0 }) + if @has_crlf { "\r\n" } else { "\n" }
}

fn ClosingLine.bytes(self) -> List<u8> {
  match self {
    :unknown => copy "NONSENSE\n".bytes
    :blank => ['\n']
    :not_text => [0xff, '\n']
    :wrong_token => copy "SIGNIN guess\n".bytes
    :too_long => concat(["VISIBILITY 9000".pad_end(1_025), "\n"])
  }
}

// What a new airfield comes to once a caller has sent these writes, with no reply read between.
fn outcome_of(writes: [List<u8>], hangs_up: Bool) -> Text {
  var outcome = ""
  with_server(() => {
    set_disk_fault(:slow(20ms), optional: true)  // The later writes arrive while it's busy.
    for bytes in writes {
      wait(30ms)
      _ = write_bytes_until("batch", bytes, 0s, _ => true)
    }

    if hangs_up { close("batch") }
    wait(3s)
    outcome = send("status", "STATUS") + survey("status")
  })

  outcome
}

test "any batch has the same effect whether its caller hangs up or stays" (
  entries: [BatchEntry; 16],
  closing: (ClosingLine, Size)?,
  split: Size?,
) {
  var lines = List.filled_by(entries.size, place => entries[place].text(place).into_bytes())
  if closing is some((line, place)) { lines.insert(place % lines.size, line.bytes()) }

  batch = concat([lines.join(""), "FAIL LAMP south 1"])
  writes: List<List<u8>> = if split is some(at) {
    [copy batch[..at % batch.size], copy batch[at % batch.size..]]
  } else {
    [batch]
  }

  expect outcome_of(writes, hangs_up: true) == outcome_of(writes, hangs_up: false)
}
