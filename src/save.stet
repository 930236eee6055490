// A save as the writer's editor posts it, and as the rest of the service uses it.
import error
import json { Json }
import sha256
import time
import ./paragraph { Digest, Paragraph, Phrase, Words }
import ./period { DayStart }

// These limit a whole manuscript, and so any one save.
pub const max_chapters = 1_000
pub const max_paragraphs = 50_000
pub const max_phrases = 1_000_000

// Being hex, it can't be prose that was sent by mistake.
type Fingerprint { phrase: Phrase }

pub Fingerprint is Shown {
  fn text(self) -> Text { @phrase.hex(16) }
}

pub Fingerprint is FromText {
  misfit = "must be 1 to 16 hex digits"

  fn read(text: Str) -> Fingerprint? {
    if text.is_empty() or text.size > 16 { return none }
    var phrase: Phrase = 0
    for byte in text.bytes { phrase = phrase * 16 + u64(try byte.to_digit(16)) }
    Fingerprint { phrase }
  }
}

type Fingerprints = List<Fingerprint> where not it.is_empty(), "can't be empty"
data PostedParagraph { words: Words, fingerprints: Fingerprints }

type ChapterName = Text
  where not it.is_blank() and it.char_count() <= 200, "must have 1 to 200 characters"

data PostedChapter { name: ChapterName, paragraphs: List<PostedParagraph> }

pub data Posted { saved_at: Text, chapters: List<PostedChapter> }
pub Posted is Json

// It has the whole of each chapter that it names, and one with no paragraphs has been deleted.
pub data Save {
  at: Moment,
  offset_minutes: time.Offset = 0,  // how far the writer's clock was ahead of UTC
  chapters: Map<Text, List<Paragraph>>,
}

pub fn Posted.to_save(self) -> Save {
  if @chapters.size > 2 * max_chapters { fail too_large() }  // Renaming a chapter takes two.
  if @chapters.sum(chapter => chapter.paragraphs.size) > max_paragraphs { fail too_large() }

  var chapters = Map<Text, List<Paragraph>>()
  for chapter in @chapters {
    error.check(not chapters.has(chapter.name), "A save can name a chapter only once.")
    chapters[chapter.name] = chapter.paragraphs.map(posted => {
      Paragraph(posted.words, posted.fingerprints.map(fingerprint => fingerprint.phrase))
    })
  }

  (at, offset_minutes) = error.check_field(
    "saved_at",
    read_time(@saved_at),
    "must be a time since 1970 with its offset, such as 2027-01-07T21:30:00-05:00",
  )

  Save { at, offset_minutes, chapters }
}

fn read_time(text: Str) -> (Moment, time.Offset)? {
  (timestamp, offset_minutes) = time.Timestamp.parse_zoned(text) catch _ { return none }
  at = timestamp.moment()
  if at < Moment.epoch() { return none }
  (at, offset_minutes)
}

// The date where the writer was, or the one before if their day hadn't started yet.
pub fn Save.day(self, day_start: DayStart) -> time.Date {
  spec local = @at + 1m * @offset_minutes
  spec is_on_calendar = @at >= Moment.epoch() and time.date(local).year < 9999
  spec days_back = if time.time_of_day(local).hour < day_start { 1 } else { 0 }
  claim if is_on_calendar {
    result.day_number() == time.date(local).day_number() - days_back
  }

  // In no time zone is a save made in a week that an editor can already see.
  claim if is_on_calendar and @offset_minutes >= -12 * 60 {
    not period.week_is_over(result, day_start, @at)
  }

  time.date(@at + 1m * @offset_minutes - 1h * day_start)
}

// Two saves are the same if they have the same time and the same chapters. The time is what tells
// a late repeat from a writer who has gone back to an earlier text. Digests are saved, so changing
// this would let an old save be counted again.
pub fn Save.digest(self) -> Digest {
  var bytes = List<u8>()
  bytes.extend("{@at.micros()};")
  for name in @chapters.keys().sorted() {
    bytes.extend("{name.size}:{name}{@chapters[name].size};")
    for paragraph in @chapters[name] { bytes.extend(paragraph.digest) }
  }

  sha256.sha256(bytes)
}

pub fn too_large() -> error.Error {
  error.new(
    413,
    "A manuscript may have {max_chapters} chapters, {max_paragraphs} paragraphs and {max_phrases} fingerprints.",
    code: "too_large",
  )
}
