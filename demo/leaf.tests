test "a leaf agrees with a Set at the ends of an offset's reach, and of an Int's" (
  picks: List<(u8, u8)>,
) {
  middles = [Int.min_value() + 65_536, 0, Int.max_value() - 65_536]
  distances = [-65_536, -65_535, -32_768, -32_767, -1, 0, 1, 32_767, 32_768, 65_535, 65_536]
  var leaf = Leaf.new(), model = Set<Int>()

  // Most keys stay near the first, so that the leaf is narrow for a while.
  for (middle, distance) in picks {
    key = middles[(if middle < 230 { picks[0].0 } else { middle }) % 3] + distances[distance % 11]
    expect leaf.has(key) == model.has(key)
    expect leaf.insert(key) == not model.has(key)
    model.add(key)
    expect leaf.list() == model.keys().sorted()
  }
}

test "keys take two bytes each for as long as they fit one base" {
  var leaf = Leaf.new([1_000_000])
  expect leaf.insert(1_065_535) and leaf.bytes() == 4
  expect leaf.insert(1_065_536) and leaf.bytes() == 24
}
