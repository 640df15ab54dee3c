// The replies to queries.
import ./airfield { Airfield }
import ./layout { Circuit }
import ./protocol { Query }

pub fn answer(airfield: Airfield, query: Query) -> Text {
  match query {
    :status => "OK {status(airfield)}"
    :circuits => listing(layout.all_circuits().map(circuit => circuit_line(airfield, circuit)))
  }
}

fn listing(lines: [Text]) -> Text { "OK {lines.size}" + lines.map(line => "\n{line}").join("") }

fn status(airfield: Airfield) -> Text {
  runway = airfield.direction?.label else "off"
  "runway={runway} visibility={airfield.visibility} brightness={airfield.brightness()}"
}

fn circuit_line(airfield: Airfield, circuit: Circuit) -> Text {
  levels = "step={airfield.step(circuit)} target={airfield.target(circuit)}"
  "{circuit.row.name} {circuit.supply.name} {levels}"
}
