// What a carrier is told about one of its jobs. There's deliberately no room here for a link, a
// customer, another job or the hours of a clash.
import ./names { Name }

pub type Reason = only_path | clash | route_unknown | too_late
pub type Outcome = approved(Moment) | moved(Moment) | held(Reason)
pub data Decision { job: Name, outcome: Outcome }
