// Follows paragraphs from one text to another, to find what the first would be without the words
// that ended up in some of the second.
import ./overlap { Link }
import ./pairing { Pairing }
import ./paragraph { Digest, Paragraph, Phrase, Place, Placed, Words }
import ./revision { Departure, Revision }

// Where the paragraphs in `before` went, by the same matching that counts the work.
pub type Trace { before: List<Placed>, after: List<Placed>, paired: Pairing, revised: Revision }

pub fn Trace.new(take before: List<Placed>, take after: List<Placed>) -> Trace {
  paired = pairing.pair_up(before, after)
  revised = revision.follow(paired.departed, paired.arrived)
  Trace { before, after, paired, revised }
}

// The paragraphs that were moved or edited, each with the place that it has now.
pub fn Trace.new_places(self) -> Map<Place, Place> {
  var places = Map.of(@paired.moves, move => (move.from, move.to.place))
  for departure in @revised.departures {
    if departure.next_version() is some(heir) {
      places[departure.placed.place] = @paired.arrived[heir].place
    }
  }

  places
}

// Supposes that the paragraphs which `is_taken` picks were taken away. For each of `before` whose
// words would go with them, this gives what's left of it, if anything is.
pub fn Trace.find_remnants(self, is_taken: fn(Placed) -> Bool) -> Map<Place, Paragraph?> {
  going = Set.of(@after.filter(it => is_taken(it)).map(it => it.place))
  digests = Set.of(@after.map(it => it.paragraph.digest))
  staying = Set.of(@after.filter(it => not going.has(it.place)).map(it => it.paragraph.digest))
  places = @new_places()
  var remnants = Map<Place, Paragraph?>(), copies = @spare_copies(going)
  for placed in @before {
    digest = placed.paragraph.digest
    goes = if places.get(placed.place) is some(place) {
      going.has(place)
    } else {
      is_taken(placed) or (digests.has(digest) and not staying.has(digest))
    }

    if not goes { continue }
    edit spare = copies.get_or_insert(digest, 0)
    if spare > 0 { spare -= 1 } else { remnants[placed.place] = none }
  }

  for departure in @revised.departures {
    Placed { place, paragraph } = departure.placed
    if remnants.has(place) or staying.has(paragraph.digest) { continue }
    if departure.links.any(link => going.has(@place_of(link))) {
      remnants[place] = @part_outside(departure, going)
    }
  }

  remnants
}

// How many of the added copies of each paragraph stay, and are free to be taken for the original.
fn Trace.spare_copies(self, going: Set<Place>) -> Map<Digest, Int> {
  var copies = Map<Digest, Int>()
  for placed in @paired.arrived {
    if not going.has(placed.place) { copies.increment(placed.paragraph.digest) }
  }

  for departure in @revised.departures {
    for link in departure.links {
      copies.swap_remove(@paired.arrived[link.arrival].paragraph.digest)
    }
  }

  copies
}

fn Trace.place_of(self, link: Link) -> read Place { @paired.arrived[link.arrival].place }

// The departure, without what it gave to the paragraphs that are going.
fn Trace.part_outside(self, departure: Departure, going: Set<Place>) -> Paragraph? {
  whole = departure.placed.paragraph
  var words: Int = whole.words, given = Set<Phrase>(), kept = Set<Phrase>()
  for link in departure.links {
    shared = whole.phrases_shared_with(@paired.arrived[link.arrival].paragraph)
    if going.has(@place_of(link)) {
      given.extend(shared)
      words -= link.words
    } else {
      kept.extend(shared)
    }
  }

  phrases = whole.phrases.filter(phrase => kept.has(phrase) or not given.has(phrase))
  if phrases.is_empty() { return none }
  Paragraph(try Words.of(words), phrases)
}
