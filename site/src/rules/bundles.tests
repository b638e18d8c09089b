expect place_drops([], 16, 100) == []

test "a full bundle goes by its middle tie, and the rest get another" {
  expect place_drops([10, 12, 13, 31], 3, 100)
    == [Drop { at: 12, serves: [10, 12, 13] }, Drop { at: 31, serves: [31] }]
}

test "a bundle isn't used up on a tie that's nearer the next" {
  expect place_drops([10, 12, 30, 31], 3, 100)
    == [Drop { at: 10, serves: [10, 12] }, Drop { at: 30, serves: [30, 31] }]
}

test "a bundle moves off the middle to reach its farthest tie" {
  drops = place_drops([0, 1, 2, 20], 16, 10)
  expect drops == [Drop { at: 10, serves: [0, 1, 2, 20] }]
  expect drops[0].longest_carry() == 10
}

test "a tie that's out of reach gets a bundle of its own" {
  expect place_drops([0, 1, 2, 21], 16, 10).map(drop => drop.at) == [1, 21]
}

fn carried(group: [Size], at: Int) -> Int { group.sum(tie => (tie - at).abs()) }

test "no way of cutting up the list takes fewer bundles, or as few with less carrying" (
  steps: List<u8>,
  size: u8,
  reach: u8,
) {
  var list = List<Size>()
  for step in steps { list.push((list.last() else 0) + 1 + step % 20) }
  (bundle_size, carry) = (Int(size % 5) + 1, Int(reach % 20))

  // best[n] is the bundles and the carrying that the first n ties take. Every drop point is tried.
  var best: List<(Int, Int)> = [(0, 0)]
  for to in 1..=list.size {
    var options = List<(Int, Int)>()
    for from in max(to - bundle_size, 0)..to {
      for at in list[from]..=list[to - 1] {
        if list[from..to].any(tie => (Int(tie) - at).abs() > carry) { continue }
        options.push((best[from].0 + 1, best[from].1 + carried(list[from..to], at)))
      }
    }

    best.push(options.sorted()[0])
  }

  drops = place_drops(list, bundle_size, carry)
  expect (Int(drops.size), drops.sum(drop => carried(drop.serves, drop.at))) == best[list.size]
}
