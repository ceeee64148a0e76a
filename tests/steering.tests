// How the slow stage steers a live program to the target.

import ../src/audio { Frame }
import ./shows { level, square, stays_near, usual }

test "the level is that of both channels together, whatever their phase" {
  (left, right, db) = each((1, 0, 3.0), (0, 1, 3.0), (1, -1, 0.0))
  input = square(5000, 4125)
    .map(frame => Frame { left: frame.left * i16(left), right: frame.right * i16(right) })

  expect stays_near(level(usual, input), 2000, 5000, db, 0.1)
}
