// The largest week that the limits allow, with no fixed pair.
import ./helpers/large_week { Shape }

fn main() { large_week.run(Shape {}) }
