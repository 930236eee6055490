// What's left of a paragraph as its words are matched, and how much of that only repeats the rest.
//
// A paragraph's phrases are a set, so a passage that it has twice adds words and no phrases.
// There's one rule for that: words that are left with no phrase of their own repeat others in the
// paragraph. Only this module applies it, in three ways.
//
// - A phrase that has been matched can be matched again, once for each of the `repeated_phrases`.
// - Enough of those are a passage, whose `repeated_words` were pasted and not written.
// - A paragraph with `surplus_words` has too many for each phrase, so it isn't used to size a
//   match.
import ./paragraph { Paragraph, Phrase }
import ./passage

// How many three-word phrases span a join. They belong to neither piece, and add no words.
const phrases_at_join = 2

// The words and phrases of a paragraph that its links haven't accounted for.
pub type Unmatched {
  pub readonly words: Size,
  pub readonly phrases: Set<Phrase>,
  links: Size = 0,
  surplus_words: Size = 0,  // over the paragraph at its strongest link
  words_per_phrase: Int,    // the fewest, in it or any that it's linked to
}

pub fn Unmatched.of(paragraph: Paragraph) -> Unmatched {
  Unmatched {
    words: paragraph.words,
    phrases: Set.of(paragraph.phrases),
    words_per_phrase: words_per_phrase(paragraph),
  }
}

// A scheme may fingerprint only one phrase in every so many words.
fn words_per_phrase(paragraph: Paragraph) -> Int { max(paragraph.words_in(1), 1) }

// Takes out what `whole`, whose remainder this is, has in common with `other`.
pub fn Unmatched.remove(
  edit self,
  phrases: [Phrase],
  words: Size,
  whole: Paragraph,
  other: Paragraph,
) {
  for phrase in phrases { @phrases.swap_remove(phrase) }
  @words -= words
  if @links == 0 { @surplus_words = surplus_words(whole, other) }
  @links += 1
  @words_per_phrase = min(@words_per_phrase, words_per_phrase(other))
}

// ## Counted in phrases

// The most phrases that its words could repeat, if each phrase stands for `words_each`.
fn Unmatched.repeated_phrases(self, words_each: Int) -> Size {
  if @links == 0 { return 0 }
  own_phrases = max(@phrases.size - phrases_at_join * (@links - 1), 0)
  max(@words / words_each - own_phrases, 0)
}

// The phrases of both paragraphs that either has already matched, as far as its repeats go.
pub fn phrases_matched_again(
  source: Paragraph,
  given: Unmatched,
  arrival: Paragraph,
  taken: Unmatched,
) -> List<Phrase> {
  words_each = min(given.words_per_phrase, taken.words_per_phrase)
  var to_give = given.repeated_phrases(words_each), to_take = taken.repeated_phrases(words_each)
  if to_give + to_take == 0 { return [] }

  var found = List<Phrase>()
  for phrase in source.phrases_shared_with(arrival) {
    (was_given, was_taken) = (not given.phrases.has(phrase), not taken.phrases.has(phrase))
    if (was_given and to_give == 0) or (was_taken and to_take == 0) { continue }
    if was_given { to_give -= 1 }
    if was_taken { to_take -= 1 }
    if was_given or was_taken { found.push(phrase) }
  }

  found
}

// Whether its own phrases may be too few to know a passage by. That's so if it has a repeated
// passage, or if a third of all that it stands for are repeats.
pub fn Unmatched.may_hide_a_passage(self) -> Bool {
  repeated = @repeated_phrases(@words_per_phrase)
  @repeated_words() > 0 or 3 * repeated >= repeated + @phrases.size
}

// ## Counted in words

// How many of its words are a passage that its paragraph has twice. Any of that paragraph's phrases
// may be in it.
pub fn Unmatched.repeated_words(self) -> Size {
  phrases = @repeated_phrases(@words_per_phrase)
  if phrases + phrases_at_join < passage.min_phrases { return 0 }
  min(phrases * @words_per_phrase, @surplus_words)
}

// How many more words a paragraph has than `other` would with as many phrases, or 0 if they're too
// few for a passage. If that's fewer phrases, it may have lost as little as a word with each.
fn surplus_words(paragraph: Paragraph, other: Paragraph) -> Size {
  claim result < paragraph.words

  count = paragraph.phrases.size
  expected = max(other.words_in(count), other.words + count - other.phrases.size)
  extra = paragraph.words - max(expected, 1)  // Its first word repeats nothing.
  is_passage = extra >= other.words_in(passage.min_phrases)
    and passage.is_beyond_chance(extra, min(paragraph.words, other.words))
  if is_passage { extra } else { 0 }
}

// The words that so many common phrases stand for, going by a paragraph that has no surplus.
pub fn words_in_common(a: Paragraph, b: Paragraph, phrase_count: Size) -> Size {
  if surplus_words(a, b) > 0 { return b.words_in(phrase_count) }
  if surplus_words(b, a) > 0 { return a.words_in(phrase_count) }
  a.words_shared_with(b, phrase_count)
}
