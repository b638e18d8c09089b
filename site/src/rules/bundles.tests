import ./sketch { sketch }

const unlocked_track = sketch(".".repeat(40))

expect place_drops([], unlocked_track, 16, 100) == []

test "a full bundle goes by its middle tie, and the rest get another" {
  expect place_drops([10, 12, 13, 31], unlocked_track, 3, 100)
    == [Drop { at: 12, serves: [10, 12, 13] }, Drop { at: 31, serves: [31] }]
}

test "a bundle isn't used up on a tie that's nearer the next" {
  expect place_drops([10, 12, 30, 31], unlocked_track, 3, 100)
    == [Drop { at: 10, serves: [10, 12] }, Drop { at: 30, serves: [30, 31] }]
}

test "a bundle moves off the middle to reach its farthest tie" {
  drops = place_drops([0, 1, 2, 20], unlocked_track, 16, 10)
  expect drops == [Drop { at: 10, serves: [0, 1, 2, 20] }]
  expect drops[0].longest_carry() == 10
}

test "a tie that's out of reach gets a bundle of its own" {
  expect place_drops([0, 1, 2, 21], unlocked_track, 16, 10).map(drop => drop.at) == [1, 21]
}

// The places of the drops, with a carry of 10. The locks are drawn from place 0.
fn places(list: [Size], locks: Str) -> List<Size> {
  place_drops(list, sketch(".".repeat(40), locks: locks), 16, 10).map(drop => drop.at)
}

test "a bundle goes beside the locked ties, on the side that's in reach" {
  expect places([2, 17], "") == [7] and places([2, 17], "     LLLL") == [9]
  expect places([2, 16, 17], "") == [12] and places([2, 16, 17], "           LLLLL") == [10]
}

test "one unlocked tie in reach is enough for a bundle, and with none it takes two" {
  expect places([2, 17], "   LLLLLLLL LLLLL") == [11]
  expect places([2, 17], "       LLLLLL") == [2, 17]
}

test "the list is cut elsewhere, if that saves a bundle or some carrying" {
  expect places([0, 14, 30], "") == [4, 30] and places([0, 14, 30], "    LLLLLLL") == [0, 20]
  expect places([0, 1, 12, 26], "") == [2, 26] and places([0, 1, 12, 26], "  LLLL") == [0, 16]
}

fn carried(group: [Size], at: Int) -> Int { group.sum(tie => (tie - at).abs()) }

test "no way of cutting up the list takes fewer bundles, or as few with less carrying" (
  steps: List<u8>,
  size: u8,
  reach: u8,
) {
  var list = List<Size>()
  for step in steps { list.push((list.last() else 0) + 1 + step % 20) }
  (bundle_size, carry) = (Int(size % 5) + 1, Int(reach % 20))

  // best[n] is the bundles and the carrying that the first n ties take. Every drop point is tried.
  var best: List<(Int, Int)> = [(0, 0)]
  for to in 1..=list.size {
    var options = List<(Int, Int)>()
    for from in max(to - bundle_size, 0)..to {
      for at in list[from]..=list[to - 1] {
        if list[from..to].any(tie => (Int(tie) - at).abs() > carry) { continue }
        options.push((best[from].0 + 1, best[from].1 + carried(list[from..to], at)))
      }
    }

    best.push(options.sorted()[0])
  }

  ties = List.filled((list.last() else 0) + 1, Tie {})
  drops = place_drops(list, ties, bundle_size, carry)
  expect (Int(drops.size), drops.sum(drop => carried(drop.serves, drop.at))) == best[list.size]
}
