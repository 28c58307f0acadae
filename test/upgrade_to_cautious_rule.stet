// Starts the built server on a data folder from before the cautious rule, when a new CENTER_NAME
// only added an account.
//
// That release wrote data_before_cautious_rule/. It has the accounts `center` and `center2`, and a
// week in which North's and South's links from leeds to hull were both approved for work at 01:00.
import json
import ./helpers/built_server { get, log_in, start, stop, try_log_in, unpack_data }

const old_files = embed "data_before_cautious_rule/"

fn check_approved(decisions: json.Node) {
  first = decisions.at("decisions").item(0)
  if first.at("status").text() != "approved"
      or first.at("starts_at").text() != "2027-03-08T01:00:00.000Z" {
    panic("a decision has changed")
  }
}

fn main() {
  unpack_data(old_files)

  // The second start brings back a name that the old release made and the first one ended.
  starts: List<(Literal, Literal)> = [("center2", "center"), ("center", "center2")]
  for (kept, ended) in starts {
    server = start(kept)
    if try_log_in(ended) is not none { panic("the other account can still log in") }
    center = log_in(kept)
    schedule = get(center, "/weeks/2027-03-08/schedule")
    for i, name in ["north", "south"] {
      check_approved(schedule.at("carriers").item(i))
      carrier = log_in(name)
      check_approved(get(carrier, "/weeks/2027-03-08/decisions").root())
    }

    stop(server)
  }
}
