test "a lull takes a quiet frame and the 1 ms before it, and a stream starts out in one" {
  var lull = LullDetector.new(settings.default_settings(2000)), found = List<Bool>()
  for is_quiet in [true, false, true, true, false, true, true, true, true, false] {
    lull.step(is_quiet)
    found.push(lull.is_in_lull())
  }

  expect found == [true, false, false, false, false, false, false, true, true, false]
}
