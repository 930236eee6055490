// Finds which paragraphs took their words from which, by the phrases that they share.
import ./paragraph { Paragraph, Phrase, Placed }
import ./unmatched { Unmatched }

// The arrival took about this many words from the source. Both are indexes.
pub data Link { source: Int, arrival: Int, words: Size }

// `links` has the strongest first. A source that no arrival came near is still whole, and isn't in
// `left_in_sources`.
pub data Matching { links: List<Link> = [], left_in_sources: Map<Int, Unmatched> = Map() }

// How many phrases an arrival shares with the source at this index, and how many each of them has.
pub data Overlap { source: Int, shared: Int, smaller: Int, larger: Int }

data Candidate { source: Int, arrival: Int, shared: Int, is_elsewhere: Bool }

// A stock phrase leads only to the first few arrivals that have it. Otherwise the work could grow
// with the square of the number of paragraphs.
const max_holders = 16

// A paragraph may have several links, as when it's split or merged, but each of its words is
// carried over only once. `left_in_arrivals` is what earlier matching left of each, and one that
// isn't there yet has all of its words to match.
pub fn find_carried(
  sources: [Placed],
  arrivals: [Placed],
  edit left_in_arrivals: Map<Int, Unmatched>,
  is_enough: fn(Overlap) -> Bool,
) -> Matching {
  if sources.is_empty() or arrivals.is_empty() { return Matching {} }

  sought = List.filled_by(arrivals.size, at => {
    phrases_to_seek(arrivals[at].paragraph, left_in_arrivals.get(at))
  })

  // First come the pairs that still share phrases of their own.
  var links = List<Link>(), left_in_sources = Map<Int, Unmatched>(), waiting = List<Candidate>()
  for pair in find_candidates(sources, arrivals, sought, is_enough) {
    source = sources[pair.source].paragraph
    arrival = arrivals[pair.arrival].paragraph
    edit given = left_in_sources.get_or_insert_by(pair.source, () => Unmatched.of(source))
    edit taken = left_in_arrivals.get_or_insert_by(pair.arrival, () => Unmatched.of(arrival))
    shared = common_to(given.phrases, taken.phrases)
    if shared.is_empty() and given.words > 0 and taken.words > 0 {
      waiting.push(pair)
    } else if carry(pair, source, edit given, arrival, edit taken, shared, is_enough)
        is some(link) {
      links.push(link)
    }
  }

  // Repeats could be of any phrases, so the pairs that only they can link get what's left.
  for pair in waiting {
    source = sources[pair.source].paragraph
    arrival = arrivals[pair.arrival].paragraph
    edit given = left_in_sources[pair.source]
    edit taken = left_in_arrivals[pair.arrival]
    if carry(pair, source, edit given, arrival, edit taken, [], is_enough) is some(link) {
      links.push(link)
    }
  }

  Matching { links, left_in_sources }
}

// A passage that an arrival repeats may have any of its phrases.
fn phrases_to_seek(arrival: Paragraph, left: read Unmatched?) -> List<Phrase> {
  if left is some(rest) and rest.repeated_words() == 0 {
    rest.phrases.keys()
  } else {
    arrival.phrases
  }
}

// Links a pair if they share enough, and takes that out of what's left of each. `shared` is the
// phrases that neither has matched yet.
fn carry(
  pair: Candidate,
  source: Paragraph,
  edit given: Unmatched,
  arrival: Paragraph,
  edit taken: Unmatched,
  take shared: List<Phrase>,
  is_enough: fn(Overlap) -> Bool,
) -> Link? {
  if given.words > 0 and taken.words > 0 {
    shared.append(unmatched.phrases_matched_again(source, given, arrival, taken))
  }

  if not is_enough(overlap_of(pair.source, shared.size, source, arrival)) { return none }

  // It's an estimate, and neither side can spare more than it has left.
  words =
    min(unmatched.words_in_common(source, arrival, shared.size), min(given.words, taken.words))
  given.remove(shared, words, source, arrival)
  taken.remove(shared, words, arrival, source)
  Link { source: pair.source, arrival: pair.arrival, words }
}

// A source's words can be copied any number of times, but each of an arrival's `sought` phrases
// supports only one link. The strongest come first.
pub fn find_copied(
  sources: [Placed],
  arrivals: [Placed],
  sought: [List<Phrase>],
  is_enough: fn(Overlap) -> Bool,
) -> List<Link> {
  if sources.is_empty() or arrivals.is_empty() { return [] }

  var in_source = Map<Int, Set<Phrase>>(), still_sought = Map<Int, Set<Phrase>>()
  var links = List<Link>()
  for candidate in find_candidates(sources, arrivals, sought, is_enough) {
    source = sources[candidate.source].paragraph
    arrival = arrivals[candidate.arrival].paragraph
    given = in_source.get_or_insert_by(candidate.source, () => Set.of(source.phrases))
    edit taken =
      still_sought.get_or_insert_by(candidate.arrival, () => Set.of(sought[candidate.arrival]))
    shared = common_to(given, taken)
    if not is_enough(overlap_of(candidate.source, shared.size, source, arrival)) { continue }

    for phrase in shared { taken.swap_remove(phrase) }
    words = source.words_shared_with(arrival, shared.size)
    links.push(Link { source: candidate.source, arrival: candidate.arrival, words })
  }

  links
}

fn common_to(a: Set<Phrase>, b: Set<Phrase>) -> List<Phrase> {
  fewer = if a.size < b.size { a } else { b }
  more = if a.size < b.size { b } else { a }
  var shared = List<Phrase>()
  for phrase in fewer {
    if more.has(phrase) { shared.push(phrase) }
  }

  shared
}

fn overlap_of(source: Int, shared: Int, a: Paragraph, b: Paragraph) -> Overlap {
  (first, second) = (a.phrases.size, b.phrases.size)
  Overlap { source, shared, smaller: min(first, second), larger: max(first, second) }
}

// The pairs that seem to share enough, from those that share most. A tie goes to the same chapter.
fn find_candidates(
  sources: [Placed],
  arrivals: [Placed],
  sought: [List<Phrase>],
  is_enough: fn(Overlap) -> Bool,
) -> List<Candidate> {
  holders = index_phrases(sought)
  var candidates = List<Candidate>()
  for source, placed in sources {
    var counts = Map<Int, Int>()
    for phrase in placed.paragraph.phrases {
      for arrival in holders.get(phrase) else continue { counts.increment(arrival) }
    }

    for arrival, shared in counts {
      if is_enough(overlap_of(source, shared, placed.paragraph, arrivals[arrival].paragraph)) {
        is_elsewhere = placed.place.chapter != arrivals[arrival].place.chapter
        candidates.push(Candidate { source, arrival, shared, is_elsewhere })
      }
    }
  }

  candidates.sort_by(it => (-it.shared, it.is_elsewhere))
  candidates
}

fn index_phrases(sought: [List<Phrase>]) -> Map<Phrase, List<Int>> {
  var holders = Map<Phrase, List<Int>>()
  for arrival, phrases in sought {
    for phrase in phrases {
      edit found = holders.get_or_insert(phrase, [])
      if found.size < max_holders { found.push(arrival) }
    }
  }

  holders
}
