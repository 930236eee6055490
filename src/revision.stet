// Follows words from the paragraphs that left in a save to the ones that took their place.
import ./overlap { Link, Matching, Overlap }
import ./paragraph { Paragraph, Phrase, Place, Placed, Words, total_words }
import ./passage
import ./tally { Change, net_words }
import ./unmatched { Unmatched }

// `gained` is its words that weren't carried over, and `lost` is the words that its earlier
// versions dropped. `from` is where the closest of those was.
pub data Arrival { placed: Placed, from: Place?, gained: Size, lost: Size }

// `lost` is its words that weren't carried over, and `heir` is the arrival that took most of it.
// `links` leads to all that took any, whether it was carried over or moved as a passage.
pub data Departure { placed: Placed, heir: Int?, lost: Size, links: List<Link> = [] }

// What an arrival has that wasn't carried over: phrases, and words that only repeat a passage in
// it.
pub data Addition { phrases: List<Phrase> = [], repeated_words: Size = 0 }

// `removals` is the departures that didn't live on in an arrival, and `drops` is what each of the
// others lost. `moved_out` is the passages that went to other paragraphs, which neither arrivals
// nor removals count as lost. `additions` has one for each arrival.
pub data Revision {
  arrivals: List<Arrival>,
  departures: List<Departure>,
  removals: List<Departure>,
  drops: List<Placed>,
  moved_out: List<Change>,
  additions: List<Addition>,
}

// Changing one word changes every phrase that it's in, so a hard revision keeps few of them.
fn is_related(overlap: Overlap) -> Bool { 4 * overlap.shared >= overlap.smaller }

// A paragraph is a version of another if at least a quarter of its words are common to both.
pub fn is_a_version(placed: Placed, changed_words: Size) -> Bool {
  4 * (placed.paragraph.words - changed_words) >= placed.paragraph.words
}

// The arrival that it lives on in, unless it was removed.
pub fn Departure.next_version(self) -> Int? {
  if is_a_version(@placed, @lost) { @heir } else { none }
}

pub spec fn net_gain(arrivals: [Arrival]) -> Int { arrivals.sum(it => it.gained - it.lost) }
pub spec fn total_loss(departures: [Departure]) -> Int { departures.sum(it => it.lost) }

pub fn follow(departed: [Placed], arrived: [Placed]) -> Revision {
  claim every arrival in result.arrivals { arrived.has(arrival.placed) }
  claim result.arrivals.size == arrived.size and every at, arrival in result.arrivals {
    arrival.placed == arrived[at] and arrival.gained <= arrived[at].paragraph.words
  }

  claim every change in result.moved_out { change.kind is :moved }
  claim net_gain(result.arrivals) - total_loss(result.removals) + net_words(result.moved_out)
    == total_words(arrived) - total_words(departed)

  var left_in_arrivals = Map<Int, Unmatched>()
  Matching { links, left_in_sources } =
    overlap.find_carried(departed, arrived, edit left_in_arrivals, is_related)
  var (departures, arrivals) = carry_over(departed, arrived, links)
  additions =
    List.filled_by(arrived.size, at => added_by(arrived[at].paragraph, left_in_arrivals.get(at)))

  passages = find_passages(departures, left_in_sources, arrived, left_in_arrivals)
  for link in passages.links { departures[link.source].links.push(link) }

  (removals, moved_out) = charge_losses(departures, passages.words, arrived, edit arrivals)
  drops = find_drops(departures, left_in_sources)
  Revision { arrivals, departures, removals, drops, moved_out, additions }
}

// ## Words that were carried over

// A departure loses, and an arrival gains, all the words that its links don't carry.
fn carry_over(
  departed: [Placed],
  arrived: [Placed],
  links: [Link],
) -> (List<Departure>, List<Arrival>) {
  claim result.1.size == arrived.size and every at, arrival in result.1 {
    arrival.placed == arrived[at] and arrival.gained <= arrived[at].paragraph.words
  }

  claim net_gain(result.1) - total_loss(result.0) == total_words(arrived) - total_words(departed)

  var departures =
    departed.map(placed => Departure { placed, heir: none, lost: placed.paragraph.words })
  var arrivals =
    arrived.map(placed => Arrival { placed, from: none, gained: placed.paragraph.words, lost: 0 })
  for link in links {
    edit departure = departures[link.source]
    edit arrival = arrivals[link.arrival]
    departure.lost -= link.words
    arrival.gained -= link.words
    departure.links.push(link)
    if departure.heir is none { departure.heir = link.arrival }
    if arrival.from is none { arrival.from = departure.placed.place }
  }

  (departures, arrivals)
}

fn added_by(arrival: Paragraph, left: read Unmatched?) -> Addition {
  rest = left else return Addition { phrases: arrival.phrases }
  Addition { phrases: rest.phrases.keys(), repeated_words: rest.repeated_words() }
}

// ## Passages that went to other paragraphs

// `words` has about how many of each departure's lost words went, and `links` says where.
data Passages { words: List<Size>, links: List<Link> }

fn find_passages(
  departures: [Departure],
  left_in_departures: Map<Int, Unmatched>,
  arrived: [Placed],
  take left_in_arrivals: Map<Int, Unmatched>,
) -> Passages {
  losers =
    List.filled_by(departures.size, at => at).filter(at => departures[at].lost >= passage.min_words)
  losses = losers.map(at => lost_part(departures[at].placed, left_in_departures.get(at)))
  found = overlap.find_carried(losses, arrived, edit left_in_arrivals, it => {
    is_lost_passage(it, departures[losers[it.source]])
  })

  var words = List.filled(departures.size, Size(0))
  for loser in Set.of(found.links.map(link => link.source)) {
    at = losers[loser]
    unfound = found.left_in_sources[loser].phrases
    words[at] = moved_words(departures[at], left_in_departures.get(at), unfound)
  }

  Passages { words, links: found.links.map(link => Link { ..link, source: losers[link.source] }) }
}

// `unfound` is the phrases of its lost part that are in no arrival. Going by what's still missing
// counts the phrases that a passage shared with its paragraph.
fn moved_words(departure: Departure, left: read Unmatched?, unfound: Set<Phrase>) -> Size {
  missing = if left is some(rest) {
    rest.phrases.count(it => unfound.has(it))
  } else {
    unfound.size
  }

  max(departure.lost - departure.placed.paragraph.words_in(missing), 0)
}

// A passage is measured against what its paragraph lost. `lost_part` may give the whole paragraph,
// but what was lost can have no more phrases than words.
fn is_lost_passage(overlap: Overlap, departure: Departure) -> Bool {
  passage.is_passage(overlap.shared, among: min(overlap.smaller, departure.lost))
}

// As little of a paragraph as is sure to have all that it lost.
fn lost_part(placed: Placed, left: read Unmatched?) -> Placed {
  rest = left else return placed
  if rest.may_hide_a_passage() { return placed }
  Placed { place: placed.place, paragraph: Paragraph(rest.words, rest.phrases.keys()) }
}

// ## Words that were lost

// What a departure lost is moved as far as it went in `passages`. The rest is charged to the
// arrival that it lives on in, or else to its removal. Returns the removals and the moves.
fn charge_losses(
  departures: [Departure],
  passages: [Size],
  arrived: [Placed],
  edit arrivals: List<Arrival>,
) -> (List<Departure>, List<Change>) {
  claim arrivals.size == (old arrivals).size and every at, arrival in arrivals {
    arrival.placed == (old arrivals)[at].placed and arrival.gained == (old arrivals)[at].gained
  }

  claim every change in result.1 { change.kind is :moved }
  claim net_gain(arrivals) - total_loss(result.0) + net_words(result.1)
    == net_gain(old arrivals) - total_loss(departures)

  var removals = List<Departure>(), moved_out = List<Change>()
  for at, departure in departures {
    invariant net_gain(arrivals) - total_loss(removals) + net_words(moved_out)
      == net_gain(old arrivals) - total_loss(departures[..at])

    moved = min(passages[at], departure.lost)
    if moved > 0 { moved_out.push(move_from(departure, arrived, moved)) }
    if departure.next_version() is some(heir) {
      arrivals[heir].lost += departure.lost - moved
    } else {
      removals.push(Departure { ..departure, lost: departure.lost - moved })
    }
  }

  (removals, moved_out)
}

// A passage leaves from the same place as the rest of what its paragraph lost.
fn move_from(departure: Departure, arrived: [Placed], lost: Size) -> Change {
  claim result.kind is :moved and result.gained == 0 and result.lost == lost

  heir = departure.next_version()
    else return Change { kind: :moved, placed: departure.placed, lost }
  Change { kind: :moved, placed: arrived[heir], from: departure.placed.place, lost }
}

fn find_drops(departures: [Departure], left: Map<Int, Unmatched>) -> List<Placed> {
  var drops = List<Placed>()
  for at, departure in departures {
    if departure.next_version() is none { continue }
    if dropped_by(departure, left[at].phrases) is some(drop) { drops.push(drop) }
  }

  drops
}

// All that an edit dropped, as if it were a paragraph in the same place. Phrases come in no order,
// so this may be several passages, and it has the phrases that spanned their edges too.
fn dropped_by(departure: Departure, phrases: Set<Phrase>) -> Placed? {
  Placed { place, paragraph } = departure.placed
  words = try Words.of(min(departure.lost, paragraph.words_in(phrases.size)))
  Placed { place, paragraph: Paragraph(words, phrases.keys()) }
}
