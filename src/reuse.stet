// Finds paragraphs that look new, but were pasted from elsewhere and edited before the save.
import ./overlap { Overlap }
import ./paragraph { Paragraph, Place, Placed }
import ./passage
import ./revision { Addition }

// About `words` of the arrival's words came from something that an earlier save cut or dropped, or
// that the manuscript still had.
pub data Reuse { from: Place, was_cut: Bool, words: Size }

// This looks through a whole novel, where a short line will often share its few phrases with some
// paragraph by chance. So it has to be most of both.
fn is_pasted(overlap: Overlap) -> Bool {
  passage.is_passage(overlap.shared, among: overlap.smaller) or 2 * overlap.shared > overlap.larger
}

// The phrases that spanned a dropped line's edges can outnumber its own, and don't come back.
fn is_dropped_line(overlap: Overlap) -> Bool {
  2 * overlap.shared > overlap.smaller and overlap.larger - overlap.shared < passage.min_phrases
}

// Looks for what each arrival added. The result is keyed by index in `arrivals`.
pub fn find_reuse(
  take arrivals: List<Placed>,
  additions: [Addition],
  take standing: List<Placed>,
  cuts: [Placed],
  drops: [Placed],
) -> Map<Int, Reuse> {
  // Otherwise the repeated words would be counted again, in the share of each pasted phrase.
  for at, addition in additions {
    edit whole = arrivals[at].paragraph
    if addition.repeated_words > 0 {
      whole = Paragraph(whole.words - addition.repeated_words, whole.phrases)
    }
  }

  sought = additions.map(addition => addition.phrases)
  (first_cut, first_drop) = (standing.size, standing.size + cuts.size)
  sources = standing + cuts + drops
  links = overlap.find_copied(sources, arrivals, sought, it => {
    is_pasted(it) or (it.source >= first_drop and is_dropped_line(it))
  })

  var found = Map<Int, Reuse>()
  for link in links {
    closest = Reuse {
      from: sources[link.source].place,
      was_cut: link.source >= first_cut,
      words: 0,
    }

    found.get_or_insert(link.arrival, closest).words += link.words
  }

  for at, addition in additions {
    if addition.repeated_words == 0 { continue }
    itself = Reuse { from: arrivals[at].place, was_cut: false, words: 0 }
    found.get_or_insert(at, itself).words += addition.repeated_words
  }

  found
}
