// A week of 5,000 jobs and 2,000 fixed pairs, each a different customer's with two circuits of five
// links.
import ./helpers/large_week { Shape }

fn main() { large_week.run(Shape { hops: 5, names_per_link: 1 }) }
