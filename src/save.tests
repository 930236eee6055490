// The proofs go by digests, so these test that a digest stands for just one paragraph or save.
import codec

fn read_save(text: Str) -> Save { json.decode<Posted>(text).to_save() }

// These were worked out with another program. If one changed, a server that was upgraded would
// count a repeated save again, or take a restored paragraph for a new one.
test "digests are the same as those that are already stored" {
  save = read_save("""
    \{"saved_at": "2027-01-04T09:00:00.25-05:00", "chapters": [
      \{"name": "two", "paragraphs": []},
      \{"name": "one", "paragraphs": [
        \{"words": 5, "fingerprints": ["FEDCBA9876543210", "a", "00a"]},
        \{"words": 1, "fingerprints": ["1"]}]}]}
    """)

  expect codec.hex(save.chapters["one"][0].digest)
    == "d629c84bb69822033842317b98040b603f5b193173add26b3407b00d11123e97"
  expect codec.hex(save.digest())
    == "d8c5223584be1cea0a875e618445f697d7d189b588104b7288f623477155a985"
}

// Any two of these differ in one small way, or would if their parts were just run together.
fn distinct_paragraphs() -> List<Paragraph> {
  [
    Paragraph(1, [1]),
    Paragraph(1, [2]),
    Paragraph(2, [1]),
    Paragraph(1, [1, 2]),
    Paragraph(1, [0, 1]),
    Paragraph(1, [0x12]),
    Paragraph(1, [1 + (1 << 63)]),
    Paragraph(1 + (1 << 16), [1]),
  ]
}

fn distinct_saves() -> List<Save> {
  (a, b) = (Paragraph(1, [1]), Paragraph(1, [2]))
  drafts: List<List<(Text, List<Paragraph>)>> = [
    [],
    [("one", [])],
    [("One", [])],
    [("one", [a])],
    [("one", [b])],
    [("two", [a])],
    [("one", [a, a])],
    [("one", [a, b])],
    [("one", [b, a])],
    [("one", [a]), ("two", [b])],
    [("one", [b]), ("two", [a])],
    [("one", [a, b]), ("two", [])],
    [("one", []), ("two", [])],
    [("one0;two", [])],
    [("one0;3:two", [])],
  ]

  drafts.flat_map(draft => [0us, 1us, 1s].map(delay => {
    Save { at: Moment.epoch() + delay, chapters: Map.of_pairs(draft) }
  }))
}

test "different paragraphs have different digests" {
  paragraphs = distinct_paragraphs()
  expect Set.of(paragraphs.map(paragraph => paragraph.digest)).size == paragraphs.size
}

test "different saves have different digests, so none is dropped as a repeat" {
  saves = distinct_saves()
  expect Set.of(saves.map(save => save.digest())).size == saves.size
}

fn day_of(saved_at: Str, day_start: DayStart = 0) -> Text {
  save = Posted { saved_at, chapters: [] }.to_save()
  "{save.day(day_start)}"
}

test "a save's day is the writer's, and not the server's" {
  expect day_of("2027-01-07T23:30:00-05:00") == "2027-01-07"
  expect day_of("2027-01-08T00:30:00.25+09:00") == "2027-01-08"
  expect read_time(each("2027-01-07", "2027-01-07T23:30:00", "1969-12-31T23:59:59Z", "")) is none
}

test "a day starts exactly on its hour, by the writer's clock" {
  offset = each("Z", "-12:00", "+05:45", "+14:00")
  expect day_of("2024-03-01T03:59:59.999999999{offset}", 4) == "2024-02-29"
  expect day_of("2024-03-01T04:00:00{offset}", 4) == "2024-03-01"
}
