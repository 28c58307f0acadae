// A week of 5,000 jobs and 2,000 fixed pairs, each a different customer's with two circuits of five
// links.
import ./largest_week { Shape }

fn main() { largest_week.run(Shape { hops: 5, names_per_link: 1 }) }
