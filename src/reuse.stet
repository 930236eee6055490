// Finds paragraphs that look new, but were pasted from elsewhere and edited before the save.
import ./overlap { Overlap }
import ./paragraph { Phrase, Place, Placed }

// About `words` of the arrival's words came from a paragraph that an earlier save cut, or that
// the manuscript still had.
pub data Reuse { from: Place, was_cut: Bool, words: Size }

// About a sentence.
const long_passage = 8

// This is stricter than the test for a revision. It looks through a whole novel, where a short line
// will often share its few phrases with some paragraph by chance.
fn is_pasted(overlap: Overlap) -> Bool {
  2 * overlap.shared > if overlap.shared >= long_passage { overlap.smaller } else { overlap.larger }
}

// Looks for each arrival's phrases in `sought`. The result is keyed by index in `arrivals`.
pub fn find_reuse(
  arrivals: [Placed],
  take sought: List<List<Phrase>>,
  take standing: List<Placed>,
  cuts: [Placed],
) -> Map<Int, Reuse> {
  first_cut = standing.size
  sources = standing + cuts
  var found = Map<Int, Reuse>()
  for link in overlap.find_links(sources, arrivals, edit sought, :copied, is_pasted) {
    closest = Reuse {
      from: sources[link.source].place,
      was_cut: link.source >= first_cut,
      words: 0,
    }

    found.get_or_insert(link.arrival, closest).words += link.words
  }

  found
}
