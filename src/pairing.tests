import ./samples { chapter }

fn moves(before: [Placed], after: [Placed]) -> List<Text> {
  pair_up(before, after).moves.map(move => {
    "{move.from.chapter} {move.from.position} to {move.to.place.chapter} {move.to.place.position}"
  })
}

test "adding and removing paragraphs moves none of their neighbors" {
  pairing = pair_up(chapter("one", ["a", "b", "c"]), chapter("one", ["x", "y", "a", "c"]))
  expect pairing.moves.is_empty()
  expect pairing.departed.map(placed => placed.place.position) == [2]
  expect pairing.arrived.map(placed => placed.place.position) == [1, 2]
}

test "only the paragraph that jumped over the others has moved" {
  before = chapter("one", ["a", "b", "c", "d"])
  expect moves(before, chapter("one", ["b", "c", "d", "a"])) == ["one 1 to one 4"]
  expect moves(before, chapter("one", ["d", "a", "b", "c"])) == ["one 4 to one 1"]
}

test "a paragraph is followed to another chapter" {
  before = chapter("one", ["a", "b"]) + chapter("two", ["c"])
  expect moves(before, chapter("two", ["c", "a"]) + chapter("one", ["b"])) == ["one 1 to two 2"]
}

test "removing one scene break doesn't move the others" {
  before = chapter("one", ["a", "*", "b", "c", "*", "d"]) + chapter("two", ["*"])
  after = chapter("two", ["*"]) + chapter("one", ["a", "b", "c", "*", "d"])
  expect moves(before, after).is_empty()
  expect pair_up(before, after).departed.map(placed => placed.place.chapter) == ["one"]
}

type Digit = Int where 0 <= it <= 9
type Digits = List<Digit> where it.size <= 8

test "no rising subsequence is longer than the one that's found" (numbers: Digits) {
  chosen = longest_rise(numbers).keys().sorted().map(index => numbers[index])
  expect is_rising(chosen)
  for subset in 0..1 << numbers.size {
    var other = List<Int>()
    for index, number in numbers {
      if (subset >> index) % 2 == 1 { other.push(number) }
    }

    if is_rising(other) { expect other.size <= chosen.size }
  }
}

fn is_rising(numbers: [Int]) -> Bool {
  every i in 1..numbers.size { numbers[i - 1] < numbers[i] }
}
