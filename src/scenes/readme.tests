// The example in README.md runs as it's shown.
import server/scenarios { wait }
import ./helpers { send, with_server }

with scenarios

const readme: Str = embed "../../README.md"

test "each request in README.md gets the reply that's shown below it" {
  examples = readme.split_text("\n\n").filter(paragraph => paragraph.starts_with("    > "))
  expect examples.size == 3
  with_server(tokens: "nikos:put-a-long-random-token-here", () => {
    for example in examples {
      for exchange in example.replace("    ", "").trim_prefix("> ").split_text("\n> ") {
        (request, reply) = exchange.cut('\n')
        expect send("reader", request) == reply
      }

      wait(3s)  // The reader is told to wait for the ramp before the last one.
    }
  })
}
