// Checks that filters can't take the built broker past its memory limit. slow/filter_growth.stet
// tries more limits.
import ./helpers/shapes { all_shapes, check_growth }

fn main() {
  for shape in all_shapes() { check_growth(shape, "32M", 32) }
}
