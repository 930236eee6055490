// A save as the writer's editor posts it, and as the rest of the service uses it.
import error
import json { Json }
import ./paragraph { Paragraph, Phrase, Words }

// These limit a whole manuscript, and so any one save.
pub const max_chapters = 1_000
pub const max_paragraphs = 50_000
pub const max_phrases = 1_000_000

// Being hex, it can't be prose that was sent by mistake.
type Fingerprint { phrase: Phrase }

pub Fingerprint is Shown {
  fn text(self) -> Text { @phrase.hex(16) }
}

pub Fingerprint is FromText {
  misfit = "must be 1 to 16 hex digits"

  fn read(text: Str) -> Fingerprint? {
    if text.is_empty() or text.size > 16 { return none }
    var phrase: Phrase = 0
    for byte in text.bytes { phrase = phrase * 16 + u64(try byte.to_digit(16)) }
    Fingerprint { phrase }
  }
}

type Fingerprints = List<Fingerprint> where not it.is_empty(), "can't be empty"
data PostedParagraph { words: Words, fingerprints: Fingerprints }

type ChapterName = Text
  where not it.is_blank() and it.char_count() <= 200, "must have 1 to 200 characters"

data PostedChapter { name: ChapterName, paragraphs: List<PostedParagraph> }

pub data Posted { chapters: List<PostedChapter> }
pub Posted is Json

// It has the whole of each chapter that it names, and one with no paragraphs has been deleted.
pub data Save { chapters: Map<Text, List<Paragraph>> }

pub fn Posted.to_save(self) -> Save {
  if @chapters.size > 2 * max_chapters { fail too_large() }  // Renaming a chapter takes two.
  if @chapters.sum(chapter => chapter.paragraphs.size) > max_paragraphs { fail too_large() }

  var chapters = Map<Text, List<Paragraph>>()
  for chapter in @chapters {
    error.check(not chapters.has(chapter.name), "A save can name a chapter only once.")
    chapters[chapter.name] = chapter.paragraphs.map(posted => {
      Paragraph(posted.words, posted.fingerprints.map(fingerprint => fingerprint.phrase))
    })
  }

  Save { chapters }
}

pub fn too_large() -> error.Error {
  error.new(
    413,
    "A manuscript may have {max_chapters} chapters, {max_paragraphs} paragraphs and {max_phrases} fingerprints.",
    code: "too_large",
  )
}
