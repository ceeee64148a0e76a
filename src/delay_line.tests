type Length = Int where 1 <= it <= 5

test "items come out in order, after the initial ones" (length: Length, items: List<u8>) {
  var line = DelayLine<u8>.new(length, 7), output = List<u8>()
  for item in items { output.push(line.shift(item)) }
  expect output == (List.filled(length, u8(7)) + items)[..items.size]
}
