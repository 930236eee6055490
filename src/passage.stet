// How much text it takes to be a passage, and not a likeness that came about by chance.

// About a sentence.
pub const min_phrases = 8

// A word has one phrase at most, so fewer words than this aren't worth looking for.
pub const min_words = min_phrases

// Long paragraphs share a sentence's worth of phrases by chance, so a passage also has to be more
// than this part of the smaller one.
const chance_part = 32

// Both are counts of words, or both are counts of phrases.
pub fn is_beyond_chance(part: Int, whole: Int) -> Bool { chance_part * part > whole }

// Whether so many phrases are a passage, where the smaller side has `among`.
pub fn is_passage(phrases: Int, among: Int) -> Bool {
  phrases >= min_phrases and is_beyond_chance(phrases, among)
}
