// The largest week again, with the last stretch of every route unsealed. The same jobs have to
// move.
import ./largest_week

fn main() {
  largest_week.run(largest_week.Shape { are_routes_sealed: false })
}
