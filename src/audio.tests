expect Frame { left: 5, right: -32_768 }.peak() == 32_768

test "unity gain changes nothing" (frame: Frame) {
  if frame.peak() <= full_scale { expect frame.scaled(unity, full_scale) == frame }
}

test "rounding treats both signs alike" {
  frame = Frame { left: 5, right: -5 }
  expect frame.scaled(unity / 2, full_scale) == Frame { left: 3, right: -3 }
  expect frame.scaled(unity / 4, full_scale) == Frame { left: 1, right: -1 }
}

test "the extreme samples and the largest gain fit" {
  expect Frame { left: -32_768, right: 32_767 }.scaled(unity / 2, 16_384)
    == Frame { left: -16_384, right: 16_384 }
  expect Frame { left: -255, right: 1 }.scaled(128 * unity, full_scale)
    == Frame { left: -32_640, right: 128 }
}
