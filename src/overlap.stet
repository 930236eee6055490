// Finds which paragraphs took their words from which, by the phrases that they share.
import ./paragraph { Paragraph, Phrase, Placed }

// The arrival took about this many words from the source. Both are indexes.
pub data Link { source: Int, arrival: Int, words: Size }

// What a paragraph's links haven't accounted for. A fingerprint doesn't say how often its phrase
// occurs, but words that are left over with no phrase of their own must repeat others.
pub type Unmatched {
  pub readonly words: Size,
  pub readonly phrases: Set<Phrase>,
  links: Size = 0,
  surplus: Size = 0,  // how many more words it repeats than the paragraph at its strongest link
  spacing: Int,       // the fewest words for each fingerprint, in it or any that it's linked to
}

// `links` has the strongest first. `left` has nothing for a source that no arrival came near.
pub data Matching { links: List<Link> = [], left: Map<Int, Unmatched> = Map() }

// How many phrases an arrival shares with the source at this index, and how many each of them has.
pub data Overlap { source: Int, shared: Int, smaller: Int, larger: Int }

// About a sentence.
pub const long_passage = 8

// Long paragraphs share a sentence's worth of phrases by chance, so a passage also has to be more
// than this part of the smaller one.
const chance_part = 32

pub fn Overlap.is_passage(self) -> Bool {
  @shared >= long_passage and chance_part * @shared > @smaller
}

data Candidate { source: Int, arrival: Int, shared: Int, is_elsewhere: Bool }

// A stock phrase leads only to the first few arrivals that have it. Otherwise the work could grow
// with the square of the number of paragraphs.
const max_holders = 16

// How many three-word phrases span a join. They belong to neither piece, and add no words.
const phrases_at_join = 2

// A paragraph may have several links, as when it's split or merged, but each of its words is
// carried over only once. An arrival that isn't in `unmatched` yet has all of its words to match.
pub fn find_carried(
  sources: [Placed],
  arrivals: [Placed],
  edit unmatched: Map<Int, Unmatched>,
  is_enough: fn(Overlap) -> Bool,
) -> Matching {
  if sources.is_empty() or arrivals.is_empty() { return Matching {} }

  sought = List.filled_by(arrivals.size, at => {
    whole = arrivals[at].paragraph
    if unmatched.get(at) is some(rest) and rest.repeated_passage() == 0 {
      rest.phrases.keys()
    } else {
      whole.phrases
    }
  })

  var links = List<Link>(), left = Map<Int, Unmatched>()
  var waiting = find_candidates(sources, arrivals, sought, is_enough)
  for may_wait in [true, false] {
    for candidate in replace(edit waiting, []) {
      source = sources[candidate.source].paragraph
      arrival = arrivals[candidate.arrival].paragraph
      edit given = left.get_or_insert_by(candidate.source, () => Unmatched.of(source))
      edit taken = unmatched.get_or_insert_by(candidate.arrival, () => Unmatched.of(arrival))
      var shared = common_to(given.phrases, taken.phrases)
      if given.words > 0 and taken.words > 0 {
        // Repeats could be of any phrases, so a pair that only they can link waits for the rest.
        if may_wait and shared.is_empty() {
          waiting.push(candidate)
          continue
        }

        shared.append(find_repeats(source, given, arrival, taken))
      }

      if is_enough(overlap_of(candidate.source, shared.size, source, arrival)) {
        // It's an estimate, and neither side can spare more than it has left.
        words = min(words_in_common(source, arrival, shared.size), min(given.words, taken.words))
        given.remove(shared, words, source, arrival)
        taken.remove(shared, words, arrival, source)
        links.push(Link { source: candidate.source, arrival: candidate.arrival, words })
      }
    }
  }

  Matching { links, left }
}

fn Unmatched.of(paragraph: Paragraph) -> Unmatched {
  Unmatched {
    words: paragraph.words,
    phrases: Set.of(paragraph.phrases),
    spacing: spacing_of(paragraph),
  }
}

// Takes out what `whole`, whose remainder this is, has in common with `other`.
fn Unmatched.remove(edit self, phrases: [Phrase], words: Size, whole: Paragraph, other: Paragraph) {
  for phrase in phrases { @phrases.swap_remove(phrase) }
  @words -= words
  if @links == 0 { @surplus = repeated_words(whole, other) }
  @links += 1
  @spacing = min(@spacing, spacing_of(other))
}

// The most phrases that its words could repeat, if there's one for every `spacing` words.
fn Unmatched.repeats(self, spacing: Int) -> Size {
  if @links == 0 { return 0 }
  own_phrases = max(@phrases.size - phrases_at_join * (@links - 1), 0)
  max(@words / spacing - own_phrases, 0)
}

// How many of its words are a passage that its paragraph has twice. Any of that paragraph's phrases
// may be in it.
pub fn Unmatched.repeated_passage(self) -> Size {
  repeats = @repeats(@spacing)
  if repeats + phrases_at_join >= long_passage { min(repeats * @spacing, @surplus) } else { 0 }
}

// Whether a third of it is, which can leave too few phrases to know a passage by.
pub fn Unmatched.is_largely_repeats(self) -> Bool { 2 * @repeats(@spacing) >= @phrases.size }

// A scheme may fingerprint only one phrase in every so many words.
fn spacing_of(paragraph: Paragraph) -> Int { max(words_in(paragraph, 1), 1) }

// The common phrases that either side has already matched, as far as its repeats go.
fn find_repeats(
  source: Paragraph,
  given: Unmatched,
  arrival: Paragraph,
  taken: Unmatched,
) -> List<Phrase> {
  spacing = min(given.spacing, taken.spacing)
  var to_give = given.repeats(spacing), to_take = taken.repeats(spacing), found = List<Phrase>()
  if to_give + to_take == 0 { return [] }

  for phrase in source.phrases_shared_with(arrival) {
    (was_given, was_taken) = (not given.phrases.has(phrase), not taken.phrases.has(phrase))
    if (was_given and to_give == 0) or (was_taken and to_take == 0) { continue }
    if was_given { to_give -= 1 }
    if was_taken { to_take -= 1 }
    if was_given or was_taken { found.push(phrase) }
  }

  found
}

// A source's words can be copied any number of times, but each of an arrival's `sought` phrases
// supports only one link. The strongest come first.
pub fn find_copied(
  sources: [Placed],
  arrivals: [Placed],
  sought: [List<Phrase>],
  is_enough: fn(Overlap) -> Bool,
) -> List<Link> {
  if sources.is_empty() or arrivals.is_empty() { return [] }

  var in_source = Map<Int, Set<Phrase>>(), left_in_arrival = Map<Int, Set<Phrase>>()
  var links = List<Link>()
  for candidate in find_candidates(sources, arrivals, sought, is_enough) {
    source = sources[candidate.source].paragraph
    arrival = arrivals[candidate.arrival].paragraph
    given = in_source.get_or_insert_by(candidate.source, () => Set.of(source.phrases))
    edit taken =
      left_in_arrival.get_or_insert_by(candidate.arrival, () => Set.of(sought[candidate.arrival]))
    shared = common_to(given, taken)
    if not is_enough(overlap_of(candidate.source, shared.size, source, arrival)) { continue }

    for phrase in shared { taken.swap_remove(phrase) }
    words = larger_estimate(source, arrival, shared.size)
    links.push(Link { source: candidate.source, arrival: candidate.arrival, words })
  }

  links
}

fn common_to(a: Set<Phrase>, b: Set<Phrase>) -> List<Phrase> {
  fewer = if a.size < b.size { a } else { b }
  more = if a.size < b.size { b } else { a }
  var shared = List<Phrase>()
  for phrase in fewer {
    if more.has(phrase) { shared.push(phrase) }
  }

  shared
}

fn overlap_of(source: Int, shared: Int, a: Paragraph, b: Paragraph) -> Overlap {
  (first, second) = (a.phrases.size, b.phrases.size)
  Overlap { source, shared, smaller: min(first, second), larger: max(first, second) }
}

// Each of a paragraph's phrases stands for an equal share of its words.
pub fn words_in(paragraph: Paragraph, phrase_count: Size) -> Size {
  paragraph.words * phrase_count / paragraph.phrases.size
}

// This is exact when one paragraph contains the other.
fn larger_estimate(a: Paragraph, b: Paragraph, phrase_count: Size) -> Size {
  max(words_in(a, phrase_count), words_in(b, phrase_count))
}

// The phrases of a paragraph that repeats a passage stand for too many words.
fn words_in_common(a: Paragraph, b: Paragraph, phrase_count: Size) -> Size {
  if repeated_words(a, b) > 0 { return words_in(b, phrase_count) }
  if repeated_words(b, a) > 0 { return words_in(a, phrase_count) }
  larger_estimate(a, b, phrase_count)
}

// How many more words a paragraph has than `other` would with as many phrases, or 0 if they're too
// few for a passage. If that's fewer phrases, it may have lost as little as a word with each.
fn repeated_words(paragraph: Paragraph, other: Paragraph) -> Size {
  claim result < paragraph.words

  count = paragraph.phrases.size
  expected = max(words_in(other, count), other.words + count - other.phrases.size)
  extra = paragraph.words - max(expected, 1)  // Its first word repeats nothing.
  is_passage = extra >= words_in(other, long_passage)
    and chance_part * extra > min(paragraph.words, other.words)
  if is_passage { extra } else { 0 }
}

// The pairs that seem to share enough, from those that share most. A tie goes to the same chapter.
fn find_candidates(
  sources: [Placed],
  arrivals: [Placed],
  unmatched: [List<Phrase>],
  is_enough: fn(Overlap) -> Bool,
) -> List<Candidate> {
  holders = index_phrases(unmatched)
  var candidates = List<Candidate>()
  for source, placed in sources {
    var counts = Map<Int, Int>()
    for phrase in placed.paragraph.phrases {
      for arrival in holders.get(phrase) else continue { counts.increment(arrival) }
    }

    for arrival, shared in counts {
      if is_enough(overlap_of(source, shared, placed.paragraph, arrivals[arrival].paragraph)) {
        is_elsewhere = placed.place.chapter != arrivals[arrival].place.chapter
        candidates.push(Candidate { source, arrival, shared, is_elsewhere })
      }
    }
  }

  candidates.sort_by(it => (-it.shared, it.is_elsewhere))
  candidates
}

fn index_phrases(unmatched: [List<Phrase>]) -> Map<Phrase, List<Int>> {
  var holders = Map<Phrase, List<Int>>()
  for arrival, phrases in unmatched {
    for phrase in phrases {
      edit found = holders.get_or_insert(phrase, [])
      if found.size < max_holders { found.push(arrival) }
    }
  }

  holders
}
