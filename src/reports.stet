// The replies to queries.
import ./airfield { Airfield }
import ./protocol { Query }

pub fn answer(airfield: Airfield, query: Query) -> Text {
  match query {
    :status => "OK {status(airfield)}"
  }
}

fn status(airfield: Airfield) -> Text {
  "visibility={airfield.visibility} brightness={airfield.brightness()}"
}
