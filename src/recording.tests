// Draws saves that mix old passages with fresh prose. The test knows where each word came from, so
// it knows how many the writer wrote.
import ./samples { fresh_prose, from_prose }

const passages: List<Text> = [
  fresh_prose("a", 12),
  fresh_prose("b", 20),
  fresh_prose("c", 45),
  fresh_prose("d", 130),
]

type Passage = Int where 0 <= it <= 3

// Where a passage is before the last save, which rewrites the chapter "here".
type Past = here | elsewhere | in_both | cut | cut_and_restored

type FreshWords = Int where 1 <= it <= 200
type Piece = pasted(Passage) | touched_up(Passage) | fresh(FreshWords)
type Pieces = List<Piece> where 1 <= it.size <= 3
type Paragraphs = List<Pieces> where it.size <= 5

fn record_prose(edit state: State, chapters: [(Text, List<Text>)]) -> Tally {
  at = Moment.epoch() + 1s * state.saves.size()
  save = Save {
    at,
    day: time.date(at),
    chapters: Map.of(chapters, ((name, prose)) => (name, prose.map(text => from_prose(text)))),
  }

  Tally.of(state.record(state.admit_writer("ann", "book"), save, at).changes)
}

fn passages_with(pasts: [Past], wanted: [Past]) -> List<Text> {
  List.filled_by(pasts.size, at => at).filter(at => wanted.has(pasts[at])).map(at => passages[at])
}

fn state_with(pasts: [Past]) -> State {
  var state = State {}
  state.manuscripts.insert("book", Manuscript { writer_id: "ann", title: "The Lighthouse" })
  _ = record_prose(edit state, [("here", passages)])
  _ = record_prose(edit state, [
    ("here", passages_with(pasts, [:here, :in_both])),
    ("elsewhere", passages_with(pasts, [:elsewhere, :in_both])),
  ])

  _ = record_prose(edit state, [
    ("here", passages_with(pasts, [:here, :in_both, :cut_and_restored])),
  ])
  state
}

// `written` is the words in `prose` that aren't from a passage.
data Draft { prose: List<Text> = [], written: Int = 0 }

fn write_out(paragraphs: Paragraphs) -> Draft {
  var draft = Draft {}
  for number, pieces in paragraphs {
    var parts = List<Text>(), used = Set<Int>()
    for at, piece in pieces {
      stem = "fresh{number}.{at}"
      match piece {
        // A set of fingerprints can't show that a paragraph has a passage twice.
        :pasted(which) => if used.add(which) { parts.push(passages[which]) }
        :touched_up(which) => if used.add(which) {
          parts.push(passages[which] + stem)
          draft.written += 2  // The last word changes, and its phrase stands for just over one.
        }
        :fresh(words) => {
          parts.push(fresh_prose(stem, words))
          draft.written += words
        }
      }
    }

    draft.prose.push(parts.join(" "))
  }

  draft
}

test "a writer is credited with the words that they wrote" (pasts: [Past; 4], last: Paragraphs) {
  var state = state_with(pasts)
  draft = write_out(last)
  tally = record_prose(edit state, [("here", draft.prose)])
  expect tally.new.gained + tally.revised.gained == draft.written
}

// Dropping more would leave too little of the passage to recognize, and cut all of it.
type DroppedWords = Int where 1 <= it <= 90
type AddedWords = Int where 0 <= it <= 1_000

test "the words that an edit drops are rework, whatever it adds" (
  dropped: DroppedWords,
  added: AddedWords,
  is_split: Bool,
) {
  var state = state_with([:cut, :cut, :cut, :here])
  words = passages[3].words().list()
  (kept, fresh) = (words[..words.size - dropped].join(" "), fresh_prose("fresh", added))
  prose: List<Text> = if is_split and added > 0 { [kept, fresh] } else { ["{kept} {fresh}"] }

  // The phrases that span the edit go too, and stand for up to two more words.
  expect dropped <= record_prose(edit state, [("here", prose)]).reworked() <= dropped + 2
}
