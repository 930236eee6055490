import random
import ./samples { chapter, dawn, fresh_prose, from_prose, letter, storm }
import ./tally { Tally, Work }

fn describe(before: [Placed], after: [Placed], history: History = History {}) -> List<Text> {
  compare(before, after, history).changes.map(change => {
    Place { chapter: name, position } = change.placed.place
    from = change.from.map(place => " from {place.chapter}") else ""
    "{change.kind.name} {name} {position}{from} +{change.gained} -{change.lost}"
  })
}

// The history of a manuscript whose chapter "one" lost this paragraph in an earlier save.
fn after_cutting(prose: Str) -> History {
  cuts = chapter("one", [prose])
  History { gone: Map.of(cuts, cut => (cut.paragraph.digest, cut.place)), cuts }
}

test "an unchanged chapter has no changes" {
  expect describe(chapter("one", [storm, letter]), chapter("one", [storm, letter])).is_empty()
}

test "an unrelated paragraph is new, and the one that it replaces is cut" {
  expect describe(chapter("one", [storm, letter]), chapter("one", [storm, dawn]))
    == ["new one 2 +12 -0", "cut one 2 +0 -16"]
}

test "a move in one save gains and loses nothing" {
  expect describe(
    chapter("one", [storm, letter]),
    chapter("one", [storm]) + chapter("two", [letter]),
  ) == ["moved two 1 from one +0 -0"]
}

test "a paragraph that's copied first and removed later has moved" {
  (one, two) = (chapter("one", [letter]), chapter("two", [letter]))
  expect describe([], two, History { untouched: one }) == ["moved two 1 from one +16 -0"]
  expect describe(one, [], History { untouched: two }) == ["moved one 1 +0 -16"]
}

test "a paragraph that's copied before it's first saved is written only once" {
  expect describe([], chapter("one", [letter]) + chapter("two", [letter]))
    == ["new one 1 +16 -0", "moved two 1 from one +16 -0"]

  // The one that took the earlier version's place is the original, though it comes second.
  revised = storm.replace("loose", "free")
  expect describe(chapter("two", [storm]), chapter("one", [revised]) + chapter("two", [revised]))
    == ["moved one 1 from two +20 -0", "revised two 1 from two +2 -2"]
}

test "a cut paragraph is restored, in any chapter" {
  name = each("one", "two")
  expect describe([], chapter(name, [letter]), after_cutting(letter))
    == ["restored {name} 1 from one +16 -0"]
}

test "a revision that keeps the length still shows as work" {
  revised = storm.replace("dusk", "noon").replace("broken", "torn")
  expect describe(chapter("one", [storm]), chapter("one", [revised]))
    == ["revised one 1 from one +6 -6"]
}

test "adding to a paragraph gains just the added words, and trimming it loses just those" {
  (short, long) = (chapter("one", [storm]), chapter("one", ["{storm} from its mooring"]))
  expect describe(short, long) == ["revised one 1 from one +3 -0"]
  expect describe(long, short) == ["revised one 1 from one +0 -3"]
}

test "a paragraph that grows from a few words is new, and one that shrinks to a few is cut" {
  (stub, whole) = (chapter("one", ["the storm came in"]), chapter("one", [storm]))
  expect describe(stub, whole) == ["new one 1 +16 -0"]
  expect describe(whole, stub) == ["revised one 1 from one +0 -0", "cut one 1 +0 -16"]
}

test "splitting or merging paragraphs gains and loses nothing" {
  (apart, joined) = (chapter("one", [storm, letter]), chapter("one", ["{storm} {letter}"]))
  expect describe(apart, joined) == ["revised one 1 from one +0 -0"]
  expect describe(joined, apart) == ["revised one 1 from one +0 -0", "revised one 2 from one +0 -0"]
}

test "a paragraph that's edited as it moves is revised" {
  expect describe(chapter("one", [storm]), chapter("two", [storm.replace("loose", "free")]))
    == ["revised two 1 from one +2 -2"]
}

test "near twins are each compared with their own earlier version" {
  twin = storm.replace("west", "east")
  edited = [twin, storm].map(prose => prose.replace("loose", "free"))
  expect describe(chapter("one", [storm]) + chapter("two", [twin]), chapter("three", edited))
    == ["revised three 1 from two +2 -2", "revised three 2 from one +2 -2"]
}

test "undoing a revision restores the earlier version" {
  revised = storm.replace("loose", "free")
  expect describe(chapter("one", [revised]), chapter("one", [storm]), after_cutting(storm))
    == ["restored one 1 from one +2 -2"]
}

test "a phrase that every paragraph has doesn't hide their revisions" {
  before = List.filled_by(100, n => "and then he said a{n} b{n} c{n} d{n} today")
  after = before.map(prose => prose.replace("today", "tonight"))
  changes = compare(chapter("one", before), chapter("one", after), History {}).changes
  expect changes.size == 100
  for change in changes {
    expect change.kind == :revised and change.from == change.placed.place
  }
}

test "a cut paragraph that comes back edited is restored, and only the edit is revision" {
  expect describe([], chapter("two", [storm.replace("loose", "free")]), after_cutting(storm))
    == ["restored two 1 from one +18 -0", "revised two 1 from one +2 -0"]
}

test "an edited copy is moved, from a saved chapter or any other" {
  (one, two) = (chapter("one", [storm]), chapter("two", [storm.replace("loose", "free")]))
  expected: List<Text> = ["moved two 1 from one +18 -0", "revised two 1 from one +2 -0"]
  expect describe([], two, History { untouched: one }) == expected
  expect describe(one, one + two) == expected
}

test "an edited copy is moved, even if its original is edited or copied again in the same save" {
  (first, second) = (storm.replace("loose", "free"), storm.replace("loose", "away"))
  one = chapter("one", [storm])
  expect describe(one, chapter("one", [first]) + chapter("two", [second])) == [
    "revised one 1 from one +2 -2",
    "moved two 1 from one +18 -0",
    "revised two 1 from one +2 -0",
  ]

  expect describe([], chapter("two", [first, second]), History { untouched: one }) == [
    "moved two 1 from one +18 -0",
    "revised two 1 from one +2 -0",
    "moved two 2 from one +18 -0",
    "revised two 2 from one +2 -0",
  ]
}

test "restoring an earlier version beside the latest doesn't make the latest new" {
  latest = storm.replace("loose", "free")
  history = History { ..after_cutting(storm), cuts: [] }
  after = chapter("one", [storm, latest.replace("dusk", "noon")])
  tally = Tally.of(compare(chapter("one", [latest]), after, history).changes)
  expect tally.new == Work {} and tally.revised.gained == 4
}

test "a cut paragraph that's pasted into a much longer new one isn't counted as new" {
  fresh = fresh_prose("word", 100)
  expect describe([], chapter("one", ["{fresh} {letter}"]), after_cutting(letter))
    == ["restored one 1 from one +16 -0", "new one 1 +100 -0"]
}

test "a paragraph that's pasted onto the end of another isn't writing" {
  (apart, joined) = (chapter("two", [storm]), chapter("two", ["{storm} {letter}"]))
  expect describe(apart, joined, after_cutting(letter)) == ["restored two 1 from one +16 -0"]
  expect describe(apart, joined, History { untouched: chapter("one", [letter]) })
    == ["moved two 1 from one +16 -0"]

  expect describe(apart, chapter("two", ["{storm} and so {letter}"]), after_cutting(letter))
    == ["restored two 1 from one +16 -0", "revised two 1 from two +2 -0"]
}

test "fresh prose is new, though the paragraph that it's added to was once cut or has a copy" {
  history = each(after_cutting(letter), History { untouched: chapter("two", [letter]) })
  grown = "{letter} {fresh_prose("word", 100)}"
  expect describe(chapter("one", [letter]), chapter("one", [grown]), history)
    == ["new one 1 +100 -0"]
}

test "a short line that shares its phrases with a long paragraph is new" {
  expect describe([], chapter("two", ["the storm came in"]), History {
    untouched: chapter("one", [storm]),
  }) == ["new two 1 +4 -0"]
}

test "a short line that shares its phrases with a long dropped passage is new" {
  drops = compare(chapter("one", ["{letter} {storm}"]), chapter("one", [letter]), History {}).drops
  expect describe([], chapter("two", ["the storm came in"]), History { drops })
    == ["new two 1 +4 -0"]
  expect describe([], chapter("two", [storm]), History { drops })
    == ["restored two 1 from one +20 -0"]
}

test "a sentence that two long paragraphs share has moved only if one of them dropped it" {
  (source, host) = (fresh_prose("source", 500), fresh_prose("host", 500))
  (one, two) = (chapter("one", ["{source} {dawn}"]), chapter("two", [host]))
  joined = chapter("two", ["{host} {dawn}"])
  expect describe(two, joined, History { untouched: one }) == ["revised two 1 from two +12 -0"]
  expect describe(one + two, chapter("one", [source]) + joined) == [
    "revised one 1 from one +0 -2",
    "moved two 1 from one +10 -0",
    "revised two 1 from two +2 -0",
    "moved one 1 from one +0 -10",
  ]
}

test "a paragraph isn't all repeats, even if its last version had more phrases than words" {
  before = paragraph.place_in("one", [paragraph.Paragraph(1, [1, 2])])
  after = paragraph.place_in("one", [paragraph.Paragraph(6, [1])])
  expect Tally.of(compare(before, after, History {}).changes).moved.gained == 5
}

test "with a fingerprint for every ten words, fresh words aren't taken for repeats" {
  first = paragraph.Paragraph(100, List.filled_by(10, at => u64(at)))
  grown = paragraph.Paragraph(200, List.filled_by(20, at => u64(at)))
  expect describe(paragraph.place_in("one", [first, first]), paragraph.place_in("one", [grown]))
    == ["revised one 1 from one +100 -0", "cut one 2 +0 -100"]
}

test "a tally adds up each kind of change" {
  before = chapter("one", [storm, letter])
  after = chapter("two", [letter, dawn, "the end"])
  tally = Tally.of(compare(before, after, History {}).changes)
  expect tally == Tally {
    new: Work { paragraphs: 2, words: 14, gained: 14 },
    moved: Work { paragraphs: 1, words: 16 },
    cut: Work { paragraphs: 1, words: 20, lost: 20 },
  }

  expect tally.gained() == 14 and tally.lost() == 20
}

// ## Generated saves
// There are few phrases and chapters, so that paragraphs often repeat and overlap.

type Few = Int where 1 <= it <= 6
data Sketch { is_in_first: Bool, words: Few, phrases: List<Few>, first_phrase: Few }

fn lay_out(sketches: [Sketch]) -> List<Placed> {
  [true, false].flat_map(is_first => {
    paragraphs = sketches.filter(sketch => sketch.is_in_first == is_first).map(sketch => {
      paragraph.Paragraph(
        sketch.words,
        ([sketch.first_phrase] + sketch.phrases).map(phrase => u64(phrase)),
      )
    })

    paragraph.place_in(if is_first { "one" } else { "two" }, paragraphs)
  })
}

test "gains minus losses is the change in length" (
  before: List<Sketch>,
  after: List<Sketch>,
  cuts: List<Sketch>,
) {
  tally =
    Tally.of(compare(lay_out(before), lay_out(after), History { cuts: lay_out(cuts) }).changes)
  expect tally.net()
    == after.sum(sketch => Int(sketch.words)) - before.sum(sketch => Int(sketch.words))
}

test "a save that only rearranges is nothing but moves" (before: List<Sketch>, seed: u64) {
  var after = copy before, rng = random.new(seed)
  rng.shuffle(edit after)
  for edit sketch in after { sketch.is_in_first = rng.below(2) == 0 }
  for change in compare(lay_out(before), lay_out(after), History {}).changes {
    expect change.kind == :moved and change.gained == 0 and change.lost == 0
  }
}
