fn group_among(count: Size, clash: fn(Int, Int) -> Bool) -> List<Int> {
  var clashes = Clashes {}
  for a in 0..count {
    for b in a..count {
      if clash(a, b) { clashes.pairs.add((a, b)) }
    }
  }

  largest_group(List.filled_by(count, number => number), clashes)
}

test "one that clashes with two is left out" {
  expect group_among(3, (a, b) => a != b and b == 2) == [0, 1]
}

test "one that clashes with itself is left out" {
  expect group_among(2, (a, b) => a == 1 and b == 1) == [0]
}

test "a hundred programs in camps are quick" {
  expect group_among(100, (a, b) => a % 3 != b % 3).size == 34
  expect group_among(100, (a, b) => a != b).size == 1
  expect group_among(100, (a, b) => a + 50 == b).size == 50
}
