expect place_drops([], 16, 100) == []

test "a full bundle goes by its middle tie, and the rest get another" {
  expect place_drops([10, 12, 30, 31], 3, 100)
    == [Drop { at: 12, serves: [10, 12, 30] }, Drop { at: 31, serves: [31] }]
}

test "a bundle moves off the middle to reach its farthest tie" {
  drops = place_drops([0, 1, 2, 20], 16, 10)
  expect drops == [Drop { at: 10, serves: [0, 1, 2, 20] }]
  expect drops[0].longest_carry() == 10
}

test "a tie that's out of reach gets a bundle of its own" {
  expect place_drops([0, 1, 2, 21], 16, 10).map(drop => drop.at) == [1, 21]
}

test "no way of cutting up the list takes fewer bundles" (steps: List<u8>, size: u8, carry: u8) {
  var list = List<Size>()
  for step in steps { list.push((list.last() else 0) + 1 + step) }
  bundle_size = Int(size % 5) + 1

  // fewest[n] is the least number of bundles that can serve the first n ties.
  var fewest: List<Int> = [0]
  for last in 0..list.size {
    var best = Int(list.size)
    for first in max(last + 1 - bundle_size, 0)..=last {
      if list[last] - list[first] <= 2 * Int(carry) { best = min(best, fewest[first] + 1) }
    }

    fewest.push(best)
  }

  expect place_drops(list, bundle_size, carry).size == fewest[list.size]
}
