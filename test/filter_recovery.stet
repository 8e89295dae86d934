// Checks that the built broker gets back the memory of filters that are removed.
import ./helpers/shapes { all_shapes, check_recovery }

fn main() {
  for shape in all_shapes() { check_recovery(shape) }
}
