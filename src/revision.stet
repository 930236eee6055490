// Follows words from the paragraphs that left in a save to the ones that took their place.
import ./overlap { Overlap, long_passage }
import ./paragraph { Paragraph, Phrase, Place, Placed, Words, total_words }
import ./tally { Change, net_words }

// `gained` is its words that weren't carried over, and `lost` is the words that its earlier
// versions dropped. `from` is where the closest of those was.
pub data Arrival { placed: Placed, from: Place?, gained: Size, lost: Size }

// `lost` is its words that weren't carried over, and `heir` is the arrival that took most of it.
pub data Departure { placed: Placed, heir: Int?, lost: Size }

// `removals` is the departures that didn't live on in an arrival, and `drops` is what each of the
// others lost. `moved_out` is the passages that went to other paragraphs, which neither arrivals
// nor removals count as lost. `unmatched` has each arrival's phrases that weren't carried over.
pub data Revision {
  arrivals: List<Arrival>,
  removals: List<Departure>,
  drops: List<Placed>,
  moved_out: List<Change>,
  unmatched: List<List<Phrase>>,
}

// Changing one word changes every phrase that it's in, so a hard revision keeps few of them.
fn is_related(overlap: Overlap) -> Bool { 4 * overlap.shared >= overlap.smaller }

// A paragraph is a version of another if at least a quarter of its words are common to both.
pub fn is_a_version(placed: Placed, changed_words: Size) -> Bool {
  4 * (placed.paragraph.words - changed_words) >= placed.paragraph.words
}

// The arrival that it lives on in, unless it was removed.
fn Departure.next_version(self) -> Int? {
  if is_a_version(@placed, @lost) { @heir } else { none }
}

pub spec fn net_gain(arrivals: [Arrival]) -> Int { arrivals.sum(it => it.gained - it.lost) }
pub spec fn total_loss(departures: [Departure]) -> Int { departures.sum(it => it.lost) }

pub fn follow(departed: [Placed], arrived: [Placed]) -> Revision {
  claim every arrival in result.arrivals { arrived.has(arrival.placed) }
  claim result.arrivals.size == arrived.size and every at, arrival in result.arrivals {
    arrival.placed == arrived[at] and arrival.gained <= arrived[at].paragraph.words
  }

  claim every change in result.moved_out { change.kind is :moved }
  claim net_gain(result.arrivals) - total_loss(result.removals) + net_words(result.moved_out)
    == total_words(arrived) - total_words(departed)

  var departures =
    departed.map(placed => Departure { placed, heir: none, lost: placed.paragraph.words })
  var arrivals =
    arrived.map(placed => Arrival { placed, from: none, gained: placed.paragraph.words, lost: 0 })

  var unmatched = arrived.map(placed => placed.paragraph.phrases)
  matching = overlap.find_links(departed, arrived, edit unmatched, :carried, is_related)
  for link in matching.links {
    invariant net_gain(arrivals) - total_loss(departures)
      == total_words(arrived) - total_words(departed)

    edit departure = departures[link.source]
    edit arrival = arrivals[link.arrival]

    // A link's words are an estimate, and neither side can spare more than it has left.
    carried = min(link.words, min(departure.lost, arrival.gained))
    departure.lost -= carried
    arrival.gained -= carried
    if departure.heir is none { departure.heir = link.arrival }
    if arrival.from is none { arrival.from = departure.placed.place }
  }

  passages = find_passages(departures, matching.left, arrived, unmatched)
  var removals = List<Departure>(), drops = List<Placed>(), moved_out = List<Change>()
  for at, departure in departures {
    invariant net_gain(arrivals)
        - total_loss(removals)
        + net_words(moved_out)
        - total_loss(departures[at..])
      == total_words(arrived) - total_words(departed)

    moved = min(passages[at], departure.lost)
    if moved > 0 { moved_out.push(move_from(departure, arrived, moved)) }
    if departure.next_version() is some(heir) {
      arrivals[heir].lost += departure.lost - moved
      if dropped_by(departure, matching.left[at]) is some(drop) { drops.push(drop) }
    } else {
      removals.push(Departure { ..departure, lost: departure.lost - moved })
    }
  }

  Revision { arrivals, removals, drops, moved_out, unmatched }
}

// About how many of the words that each departure lost are among the arrivals' `sought` phrases.
fn find_passages(
  departures: [Departure],
  left: Map<Int, Set<Phrase>>,
  arrived: [Placed],
  take sought: List<List<Phrase>>,
) -> List<Size> {
  var losers = List<Int>(), losses = List<Placed>()
  for at, departure in departures {
    if departure.lost < long_passage { continue }
    var loss = departure.placed
    if departure.heir is not none { loss.paragraph = Paragraph(departure.lost, left[at].keys()) }
    losers.push(at)
    losses.push(loss)
  }

  var words = List.filled(departures.size, Size(0))
  for link in overlap.find_links(
    losses,
    arrived,
    edit sought,
    :carried,
    it => it.is_passage(),
  ).links {
    words[losers[link.source]] += link.words
  }

  words
}

// A passage leaves from the same place as the rest of what its paragraph lost.
fn move_from(departure: Departure, arrived: [Placed], lost: Size) -> Change {
  claim result.kind is :moved and result.gained == 0 and result.lost == lost

  heir = departure.next_version()
    else return Change { kind: :moved, placed: departure.placed, lost }
  Change { kind: :moved, placed: arrived[heir], from: departure.placed.place, lost }
}

// All that an edit dropped, as if it were a paragraph in the same place. Phrases come in no order,
// so this may be several passages, and it has the phrases that spanned their edges too.
fn dropped_by(departure: Departure, phrases: Set<Phrase>) -> Placed? {
  Placed { place, paragraph } = departure.placed
  words = try Words.of(min(departure.lost, overlap.words_in(paragraph, phrases.size)))
  Placed { place, paragraph: Paragraph(words, phrases.keys()) }
}
