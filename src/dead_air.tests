test "each run completes dead air once, unless that's turned off" {
  (length, completing) = each((3, [false, false, true, false]), (0, [false; 4]))
  var dead_air = DeadAirDetector.new(length)
  for _ in 0..2 {
    for is_complete in completing { expect dead_air.count_frame() == is_complete }
    dead_air.restart()
  }
}
