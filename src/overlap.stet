// Finds which paragraphs took their words from which, by the phrases that they share.
import ./paragraph { Paragraph, Phrase, Placed }

// The arrival took about this many words from the source. Both are indexes.
pub data Link { source: Int, arrival: Int, words: Size }

// `links` has the strongest first. `left` has each source's phrases that weren't carried over, or
// nothing for one that no arrival came near.
pub data Matching { links: List<Link> = [], left: Map<Int, Set<Phrase>> = Map() }

// How many phrases an arrival shares with the source at this index, and how many each of them has.
pub data Overlap { source: Int, shared: Int, smaller: Int, larger: Int }

// About a sentence.
pub const long_passage = 8

// Long paragraphs share a sentence's worth of phrases by chance, so a passage also has to be more
// than this part of the smaller one.
const chance_part = 32

pub fn Overlap.is_passage(self) -> Bool {
  @shared >= long_passage and chance_part * @shared > @smaller
}

// A source's words can be carried over only once, but copied any number of times.
pub type Transfer = carried | copied

data Candidate { source: Int, arrival: Int, shared: Int, is_elsewhere: Bool }

// A stock phrase leads only to the first few arrivals that have it. Otherwise the work could grow
// with the square of the number of paragraphs.
const max_holders = 16

// A paragraph may have several links, as when it's split or merged, but each of an arrival's
// phrases supports only one. So `unmatched` has those that aren't accounted for yet, and a link
// takes its own out.
pub fn find_links(
  sources: [Placed],
  arrivals: [Placed],
  edit unmatched: List<List<Phrase>>,
  transfer: Transfer,
  is_enough: fn(Overlap) -> Bool,
) -> Matching {
  if sources.is_empty() or arrivals.is_empty() { return Matching {} }

  var left_in_source = Map<Int, Set<Phrase>>(), left_in_arrival = Map<Int, Set<Phrase>>()
  var links = List<Link>()
  for candidate in find_candidates(sources, arrivals, unmatched, is_enough) {
    source = sources[candidate.source].paragraph
    arrival = arrivals[candidate.arrival].paragraph
    edit given = left_in_source.get_or_insert_by(candidate.source, () => Set.of(source.phrases))
    edit taken = left_in_arrival.get_or_insert_by(
      candidate.arrival,
      () => Set.of(unmatched[candidate.arrival]),
    )
    shared = if given.size < taken.size {
      given.intersection(taken)
    } else {
      taken.intersection(given)
    }

    if not is_enough(overlap_of(candidate.source, shared.size, source, arrival)) { continue }

    for phrase in shared {
      if transfer == :carried { given.swap_remove(phrase) }
      taken.swap_remove(phrase)
    }

    // The larger estimate is exact when one paragraph contains the other.
    words = max(words_in(source, shared.size), words_in(arrival, shared.size))
    links.push(Link { source: candidate.source, arrival: candidate.arrival, words })
  }

  for arrival, left in left_in_arrival { unmatched[arrival] = left.keys() }
  Matching { links, left: left_in_source }
}

fn overlap_of(source: Int, shared: Int, a: Paragraph, b: Paragraph) -> Overlap {
  (first, second) = (a.phrases.size, b.phrases.size)
  Overlap { source, shared, smaller: min(first, second), larger: max(first, second) }
}

// Each of a paragraph's phrases stands for an equal share of its words.
pub fn words_in(paragraph: Paragraph, phrase_count: Size) -> Size {
  paragraph.words * phrase_count / paragraph.phrases.size
}

// The pairs that seem to share enough, from those that share most. A tie goes to the same chapter.
fn find_candidates(
  sources: [Placed],
  arrivals: [Placed],
  unmatched: [List<Phrase>],
  is_enough: fn(Overlap) -> Bool,
) -> List<Candidate> {
  holders = index_phrases(unmatched)
  var candidates = List<Candidate>()
  for source, placed in sources {
    var counts = Map<Int, Int>()
    for phrase in placed.paragraph.phrases {
      for arrival in holders.get(phrase) else continue { counts.increment(arrival) }
    }

    for arrival, shared in counts {
      if is_enough(overlap_of(source, shared, placed.paragraph, arrivals[arrival].paragraph)) {
        is_elsewhere = placed.place.chapter != arrivals[arrival].place.chapter
        candidates.push(Candidate { source, arrival, shared, is_elsewhere })
      }
    }
  }

  candidates.sort_by(it => (-it.shared, it.is_elsewhere))
  candidates
}

fn index_phrases(unmatched: [List<Phrase>]) -> Map<Phrase, List<Int>> {
  var holders = Map<Phrase, List<Int>>()
  for arrival, phrases in unmatched {
    for phrase in phrases {
      edit found = holders.get_or_insert(phrase, [])
      if found.size < max_holders { found.push(arrival) }
    }
  }

  holders
}
