// Checks that filters can't take the built broker past its memory limit. It takes a few minutes.
//
//     stet build && PROGRAM=tmp/main PORT=7000 stet run slow/filter_growth.stet
import /test/helpers/shapes { all_shapes, check_growth }

// Memory limits, in megabytes. They span a doubling, so whatever size a table doubles at, it does
// so just before memory is short in one of them.
const limits: List<(Setting, Int)> = [
  ("32M", 32),
  ("36M", 36),
  ("40M", 40),
  ("45M", 45),
  ("50M", 50),
  ("56M", 56),
]

fn main() {
  for shape in all_shapes() {
    for (limit, megabytes) in limits { check_growth(shape, limit, megabytes) }
  }
}
