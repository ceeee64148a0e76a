test "the power is the mean square of the last frames" (frames: List<Frame>) {
  var meter = Meter.new(3)
  for frame in frames { meter.add(frame) }
  squares = frames.last_items(3).sum(frame => Int(frame.left).pow(2) + Int(frame.right).pow(2))
  expect meter.power() == F64(squares) / 6.0
}

test "a level isn't over itself" {
  var meter = Meter.new(2)
  for _ in 0..2 { meter.add(Frame { left: 100, right: -100 }) }
  expect meter.is_over(99) and not meter.is_over(100)
}

test "the loudest frame leaves no trace once it's out of the window" {
  var meter = Meter.new(1)
  meter.add(Frame { left: -32_768, right: -32_768 })
  expect meter.is_over(32_767)
  meter.add(audio.zero_frame)
  expect not meter.is_over(0)
}
