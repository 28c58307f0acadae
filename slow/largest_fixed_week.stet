// The largest week again, with every pair fixed, and 10,000 names of protected customers in each
// plan. It takes minutes, so it isn't in test/. README.md says how to run it.
import /test/helpers/large_week { Shape }

fn main() { large_week.run(Shape { names_per_link: 5 }) }
