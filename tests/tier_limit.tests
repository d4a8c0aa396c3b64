// The limit on the size of a tier.

import bradleyterry { fit }
import ./helpers { ring }

test "a huge tier is refused, and doesn't use up the memory" {
  expect fit(ring(each(10_001, 50_000))) fails _
}
