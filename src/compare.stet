// Classifies what a save did to each paragraph.
import ./pairing
import ./paragraph { Digest, Place, Placed, has_copy, total_words }
import ./reuse { Reuse }
import ./revision { Addition, Arrival, Departure }
import ./tally { Change, Kind, is_writing, net_words, times_written, written_words }

// The rest of the manuscript, which a save's paragraphs may have come from.
pub data History {
  untouched: List<Placed> = [],      // the chapters that the save doesn't mention
  gone: Map<Digest, Place> = Map(),  // where earlier paragraphs were when they were cut or revised
  cuts: List<Placed> = [],           // the paragraphs that were cut lately, newest first
  drops: List<Placed> = [],          // what edits have dropped from paragraphs lately, likewise
}

// `departed` is the paragraphs that are no longer there as they were, and `drops` is what was
// lost by those that were only edited.
pub data Comparison { changes: List<Change>, departed: List<Placed>, drops: List<Placed> }

// Whether the manuscript has this paragraph, or once did.
pub spec fn is_known(placed: Placed, before: [Placed], history: History) -> Bool {
  digest = placed.paragraph.digest
  has_copy(before, digest) or has_copy(history.untouched, digest) or history.gone.has(digest)
}

pub spec fn unknown_words(placed: Placed, before: [Placed], history: History) -> Int {
  if is_known(placed, before, history) { 0 } else { placed.paragraph.words }
}

// `before` and `after` are the paragraphs of the chapters that the save mentions.
pub fn compare(before: [Placed], after: [Placed], history: History) -> Comparison {
  claim net_words(result.changes) == total_words(after) - total_words(before)

  // A paragraph that's moved, copied or restored unchanged is neither new nor revised.
  claim every change in result.changes {
    if is_writing(change) {
      after.has(change.placed) and not is_known(change.placed, before, history)
    }
  }

  // Nor are its words credited to some other paragraph.
  claim written_words(result.changes) <= after.sum(placed => unknown_words(placed, before, history))

  // However many copies of a paragraph a save has, it was written only once.
  claim every digest: Digest { times_written(result.changes, digest) <= 1 }

  // Nobody is credited with writing for a save that only shuffles old text.
  claim if after.all(placed => is_known(placed, before, history)) {
    every change in result.changes { not is_writing(change) }
  }

  claim every placed in before {
    has_copy(after, placed.paragraph.digest) or result.departed.has(placed)
  }

  paired = pairing.pair_up(before, after)
  revised = revision.follow(paired.departed, paired.arrived)
  (were, are) = (places(before, history.untouched), places(after, history.untouched))

  moves = paired.moves.map(move => Change { kind: :moved, placed: move.to, from: move.from })
  arrivals = revised.arrivals.map(arrival => classify_arrival(arrival, were, history))
  removals = revised.removals.map(removal => classify_removal(removal, are))

  // Classifying adds no words and drops none.
  prove net_words(moves) == 0
    and net_words(arrivals) == revision.net_gain(revised.arrivals)
    and net_words(removals) == -revision.total_loss(revised.removals)

  prove written_words(moves) == 0 and written_words(removals) == 0
  prove written_words(arrivals)
    <= paired.arrived.sum(placed => unknown_words(placed, before, history))
  proof part_has_less(paired.arrived, after, placed => unknown_words(placed, before, history))

  // A copy's original may be one that this save restored, edited or removed.
  known = after.filter(placed => {
    were.has(placed.paragraph.digest) or history.gone.has(placed.paragraph.digest)
  })

  standing = known + paired.departed + revised.drops + history.untouched
  credited = discount_reuse(discount_twins(arrivals), revised.additions, standing, history)
  losses = removals + revised.moved_out
  prove every change in losses { not is_writing(change) }
  prove every digest: Digest {
    times_written(losses, digest) == 0 and times_written(moves, digest) == 0
  }

  changes = moves + credited + losses
  Comparison { changes, departed: paired.departed, drops: revised.drops }
}

proof fn part_has_less(part: [Placed], whole: [Placed], amount: fn(Placed) -> Int) {
  require every placed: Placed { part.count_of(placed) <= whole.count_of(placed) }
  require every placed in whole { amount(placed) >= 0 }
  claim part.sum(amount) <= whole.sum(amount)

  if part.last() is some(last) and whole.find(last) is some(at) {
    part_has_less(part[..part.size - 1], whole.without(at), amount)
  }
}

// Where in the manuscript to find a copy of each paragraph.
fn places(saved: [Placed], untouched: [Placed]) -> Map<Digest, Place> {
  claim every placed in saved { result.has(placed.paragraph.digest) }
  claim every placed in untouched { result.has(placed.paragraph.digest) }

  var found = Map<Digest, Place>()
  for placed in untouched { found[placed.paragraph.digest] = placed.place }
  for placed in saved { found[placed.paragraph.digest] = placed.place }
  found
}

// A copy counts as a move, since the original may be removed by a later save. But going back to an
// earlier version and losing words is a restore, even if that version has a copy.
fn classify_arrival(arrival: Arrival, were: Map<Digest, Place>, history: History) -> Change {
  claim result.gained == arrival.gained and result.lost == arrival.lost
  claim result.placed == arrival.placed
  claim is_writing(result)
    == not (were.has(arrival.placed.paragraph.digest)
      or history.gone.has(arrival.placed.paragraph.digest))

  Arrival { placed, from, gained, lost } = arrival
  digest = placed.paragraph.digest
  if history.gone.get(digest) is some(last_seen) and (lost > 0 or not were.has(digest)) {
    Change { kind: :restored, placed, from: last_seen, gained, lost }
  } else if were.get(digest) is some(original) {
    Change { kind: :moved, placed, from: original, gained, lost }
  } else if revision.is_a_version(placed, gained) {
    Change { kind: :revised, placed, from, gained, lost }
  } else {
    Change { kind: :new, placed, gained, lost }
  }
}

// Of a save's copies of one unseen paragraph, only the original was written. That's the one that
// gained least, since it took an earlier version's place if any did.
fn discount_twins(take changes: List<Change>) -> List<Change> {
  claim every digest: Digest { times_written(result, digest) <= 1 }
  claim net_words(result) == net_words(changes)
  claim written_words(result) <= written_words(changes)
  claim every change in result {
    if is_writing(change) { changes.has(change) }
  }

  originals = find_originals(changes)
  var discounted = List<Change>()
  for at, change in changes {
    invariant every digest: Digest {
      times_written(discounted, digest)
        <= if originals.get(digest) is some(it) and it < at { 1 } else { 0 }
    }

    original = originals[change.placed.paragraph.digest]
    if is_credited(change) and original != at {
      discounted.push(Change { ..change, kind: :moved, from: changes[original].placed.place })
    } else {
      discounted.push(change)
    }
  }

  discounted
}

fn find_originals(changes: [Change]) -> Map<Digest, Int> {
  var originals = Map<Digest, Int>()
  for at, change in changes {
    edit original = originals.get_or_insert(change.placed.paragraph.digest, at)
    if change.gained < changes[original].gained { original = at }
  }

  originals
}

fn is_credited(change: Change) -> Bool { change.kind == :new or change.kind == :revised }

// Takes what was pasted from `standing`, from recent cuts and drops, or within a paragraph, out of
// the words that seem to be written. It goes by `additions`, since nothing else counted as gained.
fn discount_reuse(
  changes: [Change],
  take additions: List<Addition>,
  take standing: List<Placed>,
  history: History,
) -> List<Change> {
  claim net_words(result) == net_words(changes)
  claim written_words(result) <= written_words(changes)
  claim every digest: Digest {
    times_written(result, digest) <= times_written(changes, digest)
  }

  claim every change in result {
    if is_writing(change) {
      any given in changes { is_writing(given) and given.placed == change.placed }
    }
  }

  for index, change in changes {
    if not is_suspect(change) { additions[index] = Addition {} }
  }

  arrivals = changes.map(change => change.placed)
  reused = reuse.find_reuse(arrivals, additions, standing, history.cuts, history.drops)

  var discounted = List<Change>()
  for index, change in changes {
    invariant written_words(discounted) + written_words(changes[index..]) <= written_words(changes)
    invariant every digest: Digest {
      times_written(discounted, digest) <= times_written(changes[..index], digest)
    }

    if is_suspect(change) and reused.get(index) is some(found) {
      discounted.append(split_off_reuse(change, found))
    } else {
      discounted.push(change)
    }
  }

  discounted
}

fn is_suspect(change: Change) -> Bool { is_credited(change) and change.gained > 0 }

// The pasted words are one change, and the writer's edits to them are another.
fn split_off_reuse(change: Change, found: Reuse) -> List<Change> {
  claim net_words(result) == change.gained - change.lost
  claim written_words(result) <= change.gained
  claim every piece in result { piece.placed == change.placed }
  claim every digest: Digest {
    times_written(result, digest) <= if change.placed.paragraph.digest == digest { 1 } else { 0 }
  }

  kind: Kind = if found.was_cut { :restored } else { :moved }
  pasted = Change {
    kind,
    placed: change.placed,
    from: found.from,
    gained: min(found.words, change.gained),
  }

  var rest = Change { ..change, gained: change.gained - pasted.gained }
  if rest.gained == 0 and rest.lost == 0 { return [pasted] }
  if revision.is_a_version(rest.placed, rest.gained) {
    rest.kind = :revised
    rest.from = change.from else found.from
  }

  [pasted, rest]
}

// Removing a paragraph that has a copy finishes a move, and cuts nothing.
fn classify_removal(removal: Departure, are: Map<Digest, Place>) -> Change {
  kind: Kind = if are.has(removal.placed.paragraph.digest) { :moved } else { :cut }
  Change { kind, placed: removal.placed, lost: removal.lost }
}
