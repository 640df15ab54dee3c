// The electrician's token. Which commands need it is tested with each of them.
import server/scenarios { checkpoint, start }
import ../main
import ./helpers { check_closes, command, send, token, with_server }

with scenarios

test "a wrong token closes the connection" {
  with_server(() => {
    command("electrician", ["SIGNIN {token}", "TAG north a"])
    check_closes("tower", "SIGNIN guess\nUNTAG north a", "ERR token")
    expect send("status", "CIRCUITS").count("tagged=yes") == 1
  })
}

test "a token may have spaces in it, which count exactly, and those around it don't count" {
  with_server(tokens: "nikos:correct horse battery staple", () => {
    expect send("electrician", "SIGNIN") == "ERR args"
    command("electrician", ["SIGNIN correct horse battery staple", "TAG north a"])
    command("spaced", ["SIGNIN  correct horse battery staple "])
    for wrong in ["correct horse", "correct  horse battery staple"] {
      check_closes(wrong, "SIGNIN {wrong}", "ERR token")
    }
  })
}

test "a token that's set as JSON may have a comma, and a wrong one closes even after the right one" {
  with_server(tokens: `{"one, two":"nikos"}`, () => {
    command("electrician", ["SIGNIN one, two", "TAG north a"])
    check_closes("electrician", "SIGNIN one", "ERR token")
    expect send("tower", "CIRCUITS")
      .contains("north a step=0 target=0 supply=ok regulator=ok tagged=yes")
  })
}

test "the longest token that fits on a line has 1,017 bytes" {
  longest = "x".repeat(1_017)
  with_server(tokens: "nikos:{longest}", () => {
    command("electrician", ["SIGNIN {longest}", "SIGNIN {longest}\r"])
    expect send("electrician", "SIGNIN {longest}x") == "ERR long"
  })
}

test "the server won't start with a tab in a token" {
  scenarios.run(main.main, autostart: false, settings: ["--listen", "127.0.0.1:8090"], () => {
    since = checkpoint()
    start(["ELECTRICIAN_TOKENS=nikos:correct\thorse"])
    expect since.exit_codes() == [2]
  })
}

table TokenPart | text: Str {
  word          | "horse"
  command       | "SIGNIN"
  accented      | "νησί"
  punctuation   | ":=/#"
  space         | " "
  hard_space    | "\u{a0}"
}

table Blank | text: Str {
  space     | " "
  tab       | "\t"
}

fn joined(parts: [TokenPart]) -> Text { parts.map(part => part.text).join("") }

test "the token that was set signs in, whatever is in it or around it, and no other does" (
  parts: [TokenPart; 6],
  other_parts: [TokenPart; 6],
  blanks: [Blank; 3],
) {
  secret = Text("{joined(parts)}x{joined(other_parts)}".trim())
  with_server(tokens: "nikos:{secret}", () => {
    line = "{blanks[0].text}SIGNIN {blanks[1].text}{secret}{blanks[2].text}"
    command("electrician", [line, "TAG north a"])

    collapsed = secret.words().list().join(" ")
    for index, guess in [
      collapsed,
      secret.replace(" ", "\t"),
      Text(secret.cut(' ').0),
      "{secret} x",
    ] {
      expect send("guess-{index}", "SIGNIN {guess}")
        == if guess == secret { "OK" } else { "ERR token" }
    }
  })
}

test "with no token set, nobody can sign in, change a limit or report a repair" {
  scenarios.run(main.main, settings: ["--listen", "127.0.0.1:8090"], () => {
    expect send("tower", "LIMIT north 8 2") == "ERR denied"
    expect send("tower", "REPAIR SUPPLY a") == "ERR denied"
    expect send("tower", "SIGNIN {token}") == "ERR token"
  })
}
