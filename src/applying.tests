// Draws saves that mix old passages with fresh prose. The test knows where each word came from, so
// it knows how many the writer wrote.
import ./samples { AddedWords, Draft, KeptWords, PassageWords, fresh_prose, sixty }

const passages: List<Text> = [
  fresh_prose("a", 12),
  fresh_prose("b", 20),
  fresh_prose("c", 45),
  fresh_prose("d", 130),
]

type Passage = Int where 0 <= it <= 3

// Where a passage is before the last save, which rewrites the chapter "here".
type Past = here | elsewhere | in_both | cut | cut_and_restored

type FreshWords = Int where 1 <= it <= 200
type Piece = pasted(Passage) | touched_up(Passage) | fresh(FreshWords)
type Pieces = List<Piece> where 1 <= it.size <= 3
type Paragraphs = List<Pieces> where it.size <= 5

fn passages_with(pasts: [Past], wanted: [Past]) -> List<Text> {
  List.filled_by(pasts.size, at => at).filter(at => wanted.has(pasts[at])).map(at => passages[at])
}

fn state_with(pasts: [Past]) -> State {
  var state = anns_book()
  _ = record_prose(edit state, [("here", passages)])
  _ = record_prose(edit state, [
    ("here", passages_with(pasts, [:here, :in_both])),
    ("elsewhere", passages_with(pasts, [:elsewhere, :in_both])),
  ])

  _ = record_prose(edit state, [
    ("here", passages_with(pasts, [:here, :in_both, :cut_and_restored])),
  ])
  state
}

// `written` is the words in `prose` that aren't from a passage.
data Page { prose: List<Text> = [], written: Int = 0 }

fn write_out(paragraphs: Paragraphs) -> Page {
  var page = Page {}
  for number, pieces in paragraphs {
    var parts = List<Text>(), used = Set<Int>()
    for at, piece in pieces {
      stem = "fresh{number}.{at}"
      match piece {
        // A paragraph that has a passage twice is only estimated, and has a test of its own.
        :pasted(which) => if used.add(which) { parts.push(passages[which]) }
        :touched_up(which) => if used.add(which) {
          parts.push(passages[which] + stem)
          page.written += 2  // The last word changes, and its phrase stands for just over one.
        }
        :fresh(words) => {
          parts.push(fresh_prose(stem, words))
          page.written += words
        }
      }
    }

    page.prose.push(parts.join(" "))
  }

  page
}

test "a writer is credited with the words that they wrote" (pasts: [Past; 4], last: Paragraphs) {
  var state = state_with(pasts)
  page = write_out(last)
  tally = record_prose(edit state, [("here", page.prose)])
  expect written_in(tally) == page.written
}

// Dropping more would leave too little of the passage to recognize, and cut all of it.
type DroppedWords = Int where 1 <= it <= 90

test "the words that an edit drops are rework, whatever it adds" (
  dropped: DroppedWords,
  added: AddedWords,
  is_split: Bool,
) {
  var state = state_with([:cut, :cut, :cut, :here])
  words = passages[3].words().list()
  (kept, fresh) = (words[..words.size - dropped].join(" "), fresh_prose("fresh", added))
  prose: List<Text> = if is_split and added > 0 { [kept, fresh] } else { ["{kept} {fresh}"] }

  // The phrases that span the edit go too, and stand for up to two more words.
  expect dropped <= record_prose(edit state, [("here", prose)]).reworked() <= dropped + 2
}

// A version is the first so many tens of words of one text, so earlier ones often come back.
type Version = Int where 1 <= it <= 6
type Versions = List<Version> where it.size <= 8

// Another chapter may have a copy of the first version.
test "the words that a paragraph loses are rework, whichever version it goes to" (
  later: Versions,
  is_copied: Bool,
) {
  var state = anns_book(), words = 10
  original: List<Text> = [fresh_prose("a", words)]
  _ = record_prose(edit state, [
    ("here", original),
    ("elsewhere", if is_copied { original } else { [] }),
  ])
  for version in later {
    tally = record_prose(edit state, [("here", [fresh_prose("a", 10 * version)])])
    expect tally.reworked() == max(words - 10 * version, 0)
    words = 10 * version
  }
}

// ## Moving part of a paragraph

type Route = one_save | source_first | destination_first
type Landing = alone | before_host | inside_host | after_host
type HostWords = Int where 10 <= it <= 500

// A paragraph in "from" is `ahead`, the passage, `behind` and `deleted`. The passage goes to "to",
// whose paragraph has two halves of `host` words, and `fresh` words are written after it.
data Move {
  route: Route,
  landing: Landing,
  ahead: KeptWords,
  behind: KeptWords,
  deleted: KeptWords,
  host: HostWords,
  fresh: AddedWords,
}

// Returns the work of the saves that make the move. `lead` makes `ahead` that much longer, and
// another chapter may have a backup of the passage.
fn work_of(move: Move, words: Int, lead: Int = 0, has_backup: Bool = false) -> Tally {
  (ahead, behind) = (fresh_prose("ahead", lead + move.ahead), fresh_prose("behind", move.behind))
  (first, second) = (fresh_prose("first", move.host), fresh_prose("second", move.host))
  passage = fresh_prose("passage", words)
  pasted = "{passage} {fresh_prose("fresh", move.fresh)}"

  var state = anns_book()
  _ = record_prose(edit state, [
    ("from", ["{ahead} {passage} {behind} {fresh_prose("deleted", move.deleted)}"]),
    ("to", ["{first} {second}"]),
    ("backup", if has_backup { [passage] } else { [] }),
  ])

  left: List<Text> = if lead + move.ahead + move.behind > 0 { ["{ahead} {behind}"] } else { [] }
  landed: List<Text> = match move.landing {
    :alone => ["{first} {second}", pasted]
    :before_host => ["{pasted} {first} {second}"]
    :inside_host => ["{first} {pasted} {second}"]
    :after_host => ["{first} {second} {pasted}"]
  }

  source = (Text("from"), left)
  destination = (Text("to"), landed)
  saves: List<List<Draft>> = match move.route {
    :one_save => [[source, destination]]
    :source_first => [[source], [destination]]
    :destination_first => [[destination], [source]]
  }

  var work = Tally {}
  for chapters in saves { work = work.plus(record_prose(edit state, chapters)) }
  work
}

// The phrases that span a join are new, so up to four words count as written where the passage was,
// and five where it lands. Its size is an estimate, which can be two words over.
test "moving a passage isn't writing, however it's done" (move: Move, words: PassageWords) {
  expect move.fresh - 2 <= written_in(work_of(move, words)) <= move.fresh + 9
}

// As many words at the joins are lost as are written.
test "a save that moves a passage reworks only what it deletes" (
  move: Move,
  words: PassageWords,
  lead: AddedWords,
  has_backup: Bool,
) {
  work = work_of(Move { ..move, route: :one_save }, words, lead, has_backup)
  expect work.reworked() <= move.deleted + 9

  // A paragraph that's trimmed to a copy of another loses the rest as moved, as README.md warns.
  is_trimmed_to_copy = has_backup and move.landing == :alone and move.fresh == 0
  expect move.deleted - 2 <= if is_trimmed_to_copy { work.lost() } else { work.reworked() }
}

test "a short line that's dropped isn't new when it comes back by itself" {
  var state = anns_book()
  (line, behind) = (fresh_prose("line", each(3..=9)), fresh_prose("behind", each(0, 30)))
  _ = record_prose(edit state, [("from", ["{sixty("ahead")} {line} {behind}"])])
  _ = record_prose(edit state, [("from", ["{sixty("ahead")} {behind}"])])
  tally = record_prose(edit state, [("to", [line])])
  expect tally.restored.gained == tally.gained() == line.words().count()
}

type CopiedWords = Int where 16 <= it <= 100

// The same save may delete from the paragraph, write in it, and paste from another chapter too.
test "a passage that's copied within its paragraph is moved, and hides no other edit" (
  words: CopiedWords,
  ahead: KeptWords,
  fresh: KeptWords,
  deleted: KeptWords,
  is_inside: Bool,
  has_other: Bool,
) {
  (passage, last) = (fresh_prose("passage", words), fresh_prose("last", 30))
  start = "{fresh_prose("ahead", ahead)} {passage} {sixty("middle")}"
  added = "{passage} {fresh_prose("fresh", fresh)} {if has_other { sixty("other") } else { "" }}"
  var state = anns_book()
  _ = record_prose(edit state, [
    ("here", ["{start} {last} {fresh_prose("deleted", deleted)}"]),
    ("elsewhere", [sixty("other")]),
  ])

  grown = if is_inside { "{start} {added} {last}" } else { "{start} {last} {added}" }
  work = record_prose(edit state, [("here", [grown])])

  // Up to three joins count two words each, and a phrase's share of words is a little over one.
  expect fresh - 2 <= written_in(work) <= fresh + if has_other { 9 } else { 6 }
  expect work.moved.gained == work.gained() - written_in(work)
  expect deleted - 2 <= work.reworked() <= deleted + 4
}

// ## Joining and splitting

// Any line may have any of the passages, even twice, so lines are often alike or the same.
type OwnWords = Int where 10 <= it <= 200
type Part = own(OwnWords) | refrain(Passage)
type Line = List<Part> where 1 <= it.size <= 3
type Stanza = List<Line> where 1 <= it.size <= 4
type Stanzas = List<Stanza> where 1 <= it.size <= 4

fn lines_of(stanza: Stanza, stem: Str) -> List<Text> {
  List.filled_by(stanza.size, line => {
    parts = List.filled_by(stanza[line].size, at => match stanza[line][at] {
      :own(words) => fresh_prose("own{stem}.{line}.{at}", words)
      :refrain(which) => passages[which]
    })

    parts.join(" ")
  })
}

fn work_between(before: List<Text>, after: List<Text>) -> Tally {
  var state = anns_book()
  _ = record_prose(edit state, [("here", before)])
  record_prose(edit state, [("here", after)])
}

test "a join or a split gains and loses nothing, whatever is shared" (stanzas: Stanzas) {
  lines = List.filled_by(stanzas.size, at => lines_of(stanzas[at], "{at}"))
  (apart, joined) = (lines.flat_map(it => copy it), lines.map(it => it.join(" ")))

  // A line with no words of its own may fit several stanzas, unless all are the same one passage.
  echoes = apart.filter(line => not line.contains("own"))
  is_settled = stanzas.size == 1 or passages.any(passage => echoes.all(line => line == passage))
  in_doubt = if is_settled { 0 } else { echoes.sum(line => line.words().count()) }
  for work in [work_between(apart, joined), work_between(joined, apart)] {
    expect work.gained() <= in_doubt and work.lost() <= in_doubt
  }
}

test "a join or a split hides none of the words that its save writes or deletes" (
  refrain: Passage,
  fresh: KeptWords,
  deleted: KeptWords,
) {
  first = "{sixty("first")} {passages[refrain]}"
  was = "{passages[refrain]} {fresh_prose("second", 60 + deleted)}"
  now = "{passages[refrain]} {sixty("second")} {fresh_prose("fresh", fresh)}"
  join = work_between([first, was], ["{first} {now}"])
  split = work_between(["{first} {was}"], [first, now])
  for work in [join, split] {
    expect fresh - 2 <= written_in(work) <= fresh + 2
    expect deleted - 2 <= work.reworked() <= deleted + 2
  }
}

test "a passage that's moved to or from a paragraph that has it twice isn't rework" {
  (long, other) = (fresh_prose("long", 400), fresh_prose("other", 400))
  shared: List<Text> = ["{passages[2]} {long}", "{other} {passages[2]}"]
  twice: List<Text> = ["{passages[2]} {long} {passages[2]}", other]
  expect work_between(shared, twice).reworked() <= 4
  expect work_between(twice, shared).reworked() <= 4
}
