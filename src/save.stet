// A save as the writer's editor posts it, and as the rest of the service uses it.
import error
import json { Json }
import sha256
import time
import ./paragraph { Digest, Paragraph, Phrase, Words }

// These limit a whole manuscript, and so any one save.
pub const max_chapters = 1_000
pub const max_paragraphs = 50_000
pub const max_phrases = 1_000_000

// Being hex, it can't be prose that was sent by mistake.
type Fingerprint { phrase: Phrase }

pub Fingerprint is Shown {
  fn text(self) -> Text { @phrase.hex(16) }
}

pub Fingerprint is FromText {
  misfit = "must be 1 to 16 hex digits"

  fn read(text: Str) -> Fingerprint? {
    if text.is_empty() or text.size > 16 { return none }
    var phrase: Phrase = 0
    for byte in text.bytes { phrase = phrase * 16 + u64(try byte.to_digit(16)) }
    Fingerprint { phrase }
  }
}

type Fingerprints = List<Fingerprint> where not it.is_empty(), "can't be empty"
data PostedParagraph { words: Words, fingerprints: Fingerprints }

type ChapterName = Text
  where not it.is_blank() and it.char_count() <= 200, "must have 1 to 200 characters"

data PostedChapter { name: ChapterName, paragraphs: List<PostedParagraph> }

pub data Posted { saved_at: Text, chapters: List<PostedChapter> }
pub Posted is Json

// It has the whole of each chapter that it names, and one with no paragraphs has been deleted.
pub data Save {
  at: Moment,
  day: time.Date,  // where the writer was
  chapters: Map<Text, List<Paragraph>>,
}

pub fn Posted.to_save(self) -> Save {
  if @chapters.size > 2 * max_chapters { fail too_large() }  // Renaming a chapter takes two.
  if @chapters.sum(chapter => chapter.paragraphs.size) > max_paragraphs { fail too_large() }

  var chapters = Map<Text, List<Paragraph>>()
  for chapter in @chapters {
    error.check(not chapters.has(chapter.name), "A save can name a chapter only once.")
    chapters[chapter.name] = chapter.paragraphs.map(posted => {
      Paragraph(posted.words, posted.fingerprints.map(fingerprint => fingerprint.phrase))
    })
  }

  (at, day) = error.check_field(
    "saved_at",
    read_time(@saved_at),
    "must be a time since 1970 with its offset, such as 2027-01-07T21:30:00-05:00",
  )

  Save { at, day, chapters }
}

fn read_time(text: Str) -> (Moment, time.Date)? {
  (timestamp, offset_minutes) = time.Timestamp.parse_zoned(text) catch _ { return none }
  at = timestamp.moment()
  if at < Moment.epoch() { return none }
  (at, time.date(at + 1m * offset_minutes))
}

// Two saves are the same if they have the same time and the same chapters. The time is what tells
// a late repeat from a writer who has gone back to an earlier text. Digests are saved, so changing
// this would let an old save be counted again.
pub fn Save.digest(self) -> Digest {
  var bytes = List<u8>()
  bytes.extend("{@at.micros()};")
  for name in @chapters.keys().sorted() {
    bytes.extend("{name.size}:{name}{@chapters[name].size};")
    for paragraph in @chapters[name] { bytes.extend(paragraph.digest) }
  }

  sha256.sha256(bytes)
}

pub fn too_large() -> error.Error {
  error.new(
    413,
    "A manuscript may have {max_chapters} chapters, {max_paragraphs} paragraphs and {max_phrases} fingerprints.",
    code: "too_large",
  )
}

test "a save's day is the writer's, and not the server's" {
  expect read_time("2027-01-07T23:30:00-05:00")?.1 == time.Date.of(2027, 1, 7)
  expect read_time("2027-01-08T00:30:00.25+09:00")?.1 == time.Date.of(2027, 1, 8)
  expect read_time(each("2027-01-07", "2027-01-07T23:30:00", "1969-12-31T23:59:59Z", "")) is none
}
