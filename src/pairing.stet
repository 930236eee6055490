// Pairs up the paragraphs that a save didn't edit, and finds which of those it moved.
import ./paragraph { Digest, Place, Placed, has_copy, total_words }

pub data Move { from: Place, to: Placed }

// `departed` and `arrived` are the paragraphs that have no identical partner.
pub data Pairing { moves: List<Move>, departed: List<Placed>, arrived: List<Placed> }

// `before` and `after` have each chapter's paragraphs in order.
pub fn pair_up(before: [Placed], after: [Placed]) -> Pairing {
  claim every placed in before {
    has_copy(after, placed.paragraph.digest) or result.departed.has(placed)
  }

  claim every placed in result.arrived { after.has(placed) }
  claim every placed: Placed { result.arrived.count_of(placed) <= after.count_of(placed) }
  claim total_words(result.arrived) - total_words(result.departed)
    == total_words(after) - total_words(before)

  partners = find_partners(before, after)
  reordered = find_reordered(before, after, partners)

  var unpaired: List<Placed?> = before.map(placed => some(placed))
  var moves = List<Move>(), arrived = List<Placed>()
  for index, now in after {
    invariant total_words(arrived) - unpaired.sum(it => it?.paragraph.words else 0)
      == total_words(after[..index]) - total_words(before)

    invariant every at, placed in before {
      unpaired[at] == some(placed) or has_copy(after, placed.paragraph.digest)
    }

    if partners[index] is some(partner) {
      was = unpaired[partner].take() else panic("a paragraph has one partner at most")
      if was.paragraph != now.paragraph { panic("paragraphs with one digest are the same") }
      if was.place.chapter != now.place.chapter or reordered.has(index) {
        moves.push(Move { from: was.place, to: now })
      }
    } else {
      arrived.push(now)
    }
  }

  var departed = List<Placed>()
  for left in unpaired {
    if left is some(placed) { departed.push(placed) }
  }

  Pairing { moves, departed, arrived }
}

fn key_in_chapter(placed: Placed) -> (Text, Digest) {
  (placed.place.chapter, placed.paragraph.digest)
}

// For each of `after`, the index in `before` of its partner. Partners in the same chapter come
// first, so that a scene break doesn't seem to move from one chapter to another.
fn find_partners(before: [Placed], after: [Placed]) -> List<Int?> {
  var in_chapter = Map<(Text, Digest), Deque<Int>>()
  for index, placed in before {
    in_chapter.get_or_insert(key_in_chapter(placed), Deque()).push_back(index)
  }

  var partners = List<Int?>()
  for placed in after {
    partners.push(in_chapter.get_or_insert(key_in_chapter(placed), Deque()).pop_front())
  }

  var anywhere = Map<Digest, Deque<Int>>()
  for (_, digest), waiting in in_chapter {
    for index in waiting { anywhere.get_or_insert(digest, Deque()).push_back(index) }
  }

  for index, placed in after {
    if partners[index] is none and edit anywhere.get(placed.paragraph.digest) is some(waiting) {
      partners[index] = waiting.pop_front()
    }
  }

  partners
}

// The indexes in `after` of the fewest paragraphs whose moves explain each chapter's new order. It
// leaves out any that a chapter repeats, since nothing says which copy is which.
fn find_reordered(before: [Placed], after: [Placed], partners: [Int?]) -> Set<Int> {
  repeated = find_repeated(before).union(find_repeated(after))
  var stayed = Map<Text, List<Int>>(), origins = Map<Text, List<Int>>()
  for index, now in after {
    partner = partners[index] else continue
    chapter = now.place.chapter
    if before[partner].place.chapter == chapter and not repeated.has(key_in_chapter(now)) {
      stayed.get_or_insert(chapter, []).push(index)
      origins.get_or_insert(chapter, []).push(partner)
    }
  }

  var reordered = Set<Int>()
  for chapter, indexes in stayed {
    in_order = longest_rise(origins[chapter])
    for at, index in indexes {
      if not in_order.has(at) { reordered.add(index) }
    }
  }

  reordered
}

fn find_repeated(paragraphs: [Placed]) -> Set<(Text, Digest)> {
  var seen = Set<(Text, Digest)>(), repeated = Set<(Text, Digest)>()
  for placed in paragraphs {
    key = key_in_chapter(placed)
    if not seen.add(key) { repeated.add(key) }
  }

  repeated
}

// The indexes of a longest increasing subsequence.
fn longest_rise(numbers: [Int]) -> Set<Int> {
  // Of the subsequences of n + 1 numbers so far, the one that ends lowest ends at ends[n].
  var ends = List<Int>(), previous = List<Int?>()
  for index, number in numbers {
    length = ends.partition_point(end => numbers[end] < number)
    previous.push(ends.get(length - 1))
    if length == ends.size { ends.push(index) } else { ends[length] = index }
  }

  var chosen = Set<Int>(), next = ends.last()
  while next is some(index) {
    chosen.add(index)
    next = previous[index]
  }

  chosen
}
