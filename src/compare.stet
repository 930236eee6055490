// Classifies what a save did to each paragraph.
import ./pairing
import ./paragraph { Digest, Place, Placed }
import ./tally { Change }

// The rest of the manuscript, which a save's paragraphs may have come from.
pub data History {
  untouched: List<Placed> = [],      // the chapters that the save doesn't mention
  gone: Map<Digest, Place> = Map(),  // where earlier paragraphs were when they were cut or revised
}

// `departed` is the paragraphs that are no longer there as they were.
pub data Comparison { changes: List<Change>, departed: List<Placed> }

// `before` and `after` are the paragraphs of the chapters that the save mentions.
pub fn compare(before: [Placed], after: [Placed], history: History) -> Comparison {
  paired = pairing.pair_up(before, after)
  (were, are) = (places(before, history.untouched), places(after, history.untouched))

  var changes = paired.moves.map(move => Change { kind: :moved, placed: move.to, from: move.from })
  for placed in paired.arrived { changes.push(classify_arrival(placed, were, history)) }
  for placed in paired.departed { changes.push(classify_departure(placed, are)) }

  Comparison { changes, departed: paired.departed }
}

// Where in the manuscript to find a copy of each paragraph.
fn places(saved: [Placed], untouched: [Placed]) -> Map<Digest, Place> {
  var found = Map<Digest, Place>()
  for placed in untouched { found[placed.paragraph.digest] = placed.place }
  for placed in saved { found[placed.paragraph.digest] = placed.place }
  found
}

// A copy counts as a move, since the original may be removed by a later save.
fn classify_arrival(placed: Placed, were: Map<Digest, Place>, history: History) -> Change {
  (digest, gained) = (placed.paragraph.digest, placed.paragraph.words)
  if were.get(digest) is some(from) { return Change { kind: :moved, placed, from, gained } }
  if history.gone.get(digest) is some(from) {
    return Change { kind: :restored, placed, from, gained }
  }

  Change { kind: :new, placed, gained }
}

// Removing a paragraph that has a copy finishes a move, and cuts nothing.
fn classify_departure(placed: Placed, are: Map<Digest, Place>) -> Change {
  kind: tally.Kind = if are.has(placed.paragraph.digest) { :moved } else { :cut }
  Change { kind, placed, lost: placed.paragraph.words }
}
