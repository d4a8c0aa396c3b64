test "each item is drawn once, lowest score first" (scores: List<Int>, seed: u32) {
  var rng = random.new(seed), drawn = List<Int>()
  items = List.filled_by(scores.size, item => item)
  var urn = Urn.of(items, item => scores[item])
  while urn.draw(edit rng) is some(item) { drawn.push(item) }

  expect drawn.sorted() == items
  expect drawn.map(item => scores[item]).is_sorted()
}

test "a draw leaves the items that are unwanted or under the floor" {
  var rng = random.new(1), urn = Urn.of([1, 2, 3, 4, 5], item => item)
  expect urn.draw_where(edit rng, 3, item => item % 2 == 0) == 4
  expect urn.draw_where(edit rng, 3, item => item % 2 == 0) is none
  expect urn.draw_where(edit rng, 3, _ => true) == 3
  expect urn.items() == [1, 2, 5]
}

test "wanted items with one score are equally likely" {
  var rng = random.new(1), counts = [0; 6]
  for _ in 0..3000 {
    var urn = Urn.of([0, 1, 2, 3, 4, 5], _ => 0)
    counts[urn.draw_where(edit rng, 0, item => item >= 3) else panic("three are wanted")] += 1
  }

  expect counts[3..].all(count => 900 < count < 1100)
}
