// The largest week again, with the last stretch of every route unsealed. The same jobs have to
// move.
import ./helpers/large_week { Shape }

fn main() { large_week.run(Shape { are_routes_sealed: false }) }
