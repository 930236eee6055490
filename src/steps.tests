// Days of edits and renames for tests to draw, and the prose that they leave.
import ./samples { Draft, excerpt, fresh_prose }

// A stretch of one of three texts, in tens of words. So drawn paragraphs often grow, shrink, split,
// overlap and come back.
pub data Stretch { stem: Stem, start: Start, tens: Tens }
pub type Stretches = List<Stretch> where it.size <= 3
pub type Stem = Int where 0 <= it <= 2
pub type Start = Int where 0 <= it <= 2
pub type Tens = Int where 1 <= it <= 4

pub fn Stretch.prose(self) -> Text { excerpt("{@stem}", 10 * @start, 10 * (@start + @tens)) }

// A book has five chapters, each named for its slot.
pub type Slot = Int where 0 <= it <= 4
pub const slots: List<Slot> = [0, 1, 2, 3, 4]

// What a save does to one chapter. Taking another's text often renames that one.
pub type Edit = leave | write(Stretches) | add(Stretch) | trim | like(Slot) | reversed_like(Slot)

pub type Step =
  | change(Slot, Edit)
  | change_all(edits: [Edit; 5], is_sent_backwards: Bool)
  | rename(from: Slot, to: Slot)
  | next_day

pub type Steps = List<Step> where it.size <= 24

// For a model that can't match paragraphs, `writes_afresh` puts ten words that are nowhere else in
// place of each stretch.
pub data Book {
  chapters: List<List<Text>> = List.filled(5, List<Text>()),
  day: Int = 0,
  writes_afresh: Bool = false,
  paragraphs_written: Int = 0,
}

// Returns the chapters that the step's save has to send, or none if it isn't a save.
pub fn Book.perform(edit self, step: Step) -> List<Slot>? {
  was = copy @chapters
  match step {
    :change(at, change) => {
      @chapters[at] = @edited(was, at, change)
      [at]
    }
    :change_all(edits, is_sent_backwards) => {
      for at in slots { @chapters[at] = @edited(was, at, edits[at]) }
      sent = slots.filter(at => edits[at] != :leave)
      if is_sent_backwards { sent.reversed() } else { sent }
    }
    :rename(from, to) => {
      if was[from].is_empty() or was[from] == was[to] { return [] }
      @chapters[to] = was[from]
      @chapters[from] = []
      [from, to]
    }
    :next_day => {
      @day += 1
      none
    }
  }
}

fn Book.edited(edit self, was: [List<Text>], at: Slot, change: Edit) -> List<Text> {
  match change {
    :leave => was[at]
    :write(stretches) => stretches.map(stretch => @write_out(stretch))
    :add(stretch) => was[at] + [@write_out(stretch)]
    :trim => if was[at].is_empty() { [] } else { copy was[at][1..] }
    :like(other) => was[other]
    :reversed_like(other) => was[other].reversed()
  }
}

fn Book.write_out(edit self, stretch: Stretch) -> Text {
  @paragraphs_written += 1
  if @writes_afresh { fresh_prose("fresh{@paragraphs_written}", 10) } else { stretch.prose() }
}

pub fn Book.drafts(self, sent: [Slot]) -> List<Draft> { sent.map(at => ("{at}", @chapters[at])) }
