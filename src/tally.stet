// What happened to a paragraph, and the totals of many such changes.
import json { Json }
import ./paragraph { Digest, Place, Placed }

pub type Kind = new | revised | moved | cut | restored
pub Kind is Json

// `placed` is where the paragraph is now, or where it was if it has gone. `gained` and `lost` are
// the words that this change added to the manuscript and took from it.
pub data Change {
  kind: Kind,
  placed: Placed,
  from: Place? = none,
  gained: Size = 0,
  lost: Size = 0,
}

// Whether the paragraph has gone from its place.
pub fn Change.is_removal(self) -> Bool { @kind == :cut or (@kind == :moved and @from is none) }

// Whether a change credits the writer with words that they wrote.
pub spec fn is_writing(change: Change) -> Bool { change.kind is :new or change.kind is :revised }

pub spec fn written_words(changes: [Change]) -> Int {
  changes.sum(change => if is_writing(change) { change.gained } else { 0 })
}

// How many of the changes credit the writer with writing this paragraph.
pub spec fn times_written(changes: [Change], digest: Digest) -> Int {
  changes.sum(change => {
    if is_writing(change) and change.placed.paragraph.digest == digest { 1 } else { 0 }
  })
}

pub spec fn net_words(changes: [Change]) -> Int {
  changes.sum(change => change.gained - change.lost)
}

// `words` is the whole size of those paragraphs, however little of them changed.
pub data Work { paragraphs: Size = 0, words: Size = 0, gained: Size = 0, lost: Size = 0 }

fn Work.plus(self, other: Work) -> Work {
  Work {
    paragraphs: @paragraphs + other.paragraphs,
    words: @words + other.words,
    gained: @gained + other.gained,
    lost: @lost + other.lost,
  }
}

pub data Tally {
  new: Work = Work {},
  revised: Work = Work {},
  moved: Work = Work {},
  cut: Work = Work {},
  restored: Work = Work {},
}

pub Tally is Json

// Names one of a tally's twenty numbers, so that a claim can be about each of them.
pub data Figure { kind: Kind, measure: Measure }
pub type Measure = paragraphs | words | gained | lost

spec fn Tally.work(self, kind: Kind) -> Work {
  match kind {
    :new => @new
    :revised => @revised
    :moved => @moved
    :cut => @cut
    :restored => @restored
  }
}

pub spec fn Tally.figure(self, figure: Figure) -> Int {
  work = @work(figure.kind)
  match figure.measure {
    :paragraphs => work.paragraphs
    :words => work.words
    :gained => work.gained
    :lost => work.lost
  }
}

pub proof fn figures_decide(a: Tally, b: Tally) {
  require every figure: Figure { a.figure(figure) == b.figure(figure) }
  claim a == b

  same_work(a, b, :new)
  same_work(a, b, :revised)
  same_work(a, b, :moved)
  same_work(a, b, :cut)
  same_work(a, b, :restored)
}

proof fn same_work(a: Tally, b: Tally, kind: Kind) {
  require every figure: Figure { a.figure(figure) == b.figure(figure) }
  claim a.work(kind) == b.work(kind)

  prove a.figure(Figure { kind, measure: :paragraphs })
    == b.figure(Figure { kind, measure: :paragraphs })
  prove a.figure(Figure { kind, measure: :words }) == b.figure(Figure { kind, measure: :words })
  prove a.figure(Figure { kind, measure: :gained }) == b.figure(Figure { kind, measure: :gained })
  prove a.figure(Figure { kind, measure: :lost }) == b.figure(Figure { kind, measure: :lost })
}

// What this change should add to a figure.
pub spec fn Change.figure(self, figure: Figure) -> Int {
  if @kind != figure.kind { return 0 }
  match figure.measure {
    :paragraphs => 1
    :words => @placed.paragraph.words
    :gained => @gained
    :lost => @lost
  }
}

pub fn Tally.of(changes: [Change]) -> Tally {
  claim result.net() == net_words(changes)
  claim result.gained() == changes.sum(change => change.gained)
  claim result.lost() == changes.sum(change => change.lost)
  claim every figure: Figure {
    result.figure(figure) == changes.sum(change => change.figure(figure))
  }

  claim result.written() == written_words(changes)

  var tally = Tally {}
  for change in changes {
    words = change.placed.paragraph.words
    work = Work { paragraphs: 1, words, gained: change.gained, lost: change.lost }
    match change.kind {
      :new => tally.new = tally.new.plus(work)
      :revised => tally.revised = tally.revised.plus(work)
      :moved => tally.moved = tally.moved.plus(work)
      :cut => tally.cut = tally.cut.plus(work)
      :restored => tally.restored = tally.restored.plus(work)
    }
  }

  tally
}

pub fn Tally.plus(self, other: Tally) -> Tally {
  claim result.net() == @net() + other.net()
  claim every figure: Figure {
    result.figure(figure) == @figure(figure) + other.figure(figure)
  }

  Tally {
    new: @new.plus(other.new),
    revised: @revised.plus(other.revised),
    moved: @moved.plus(other.moved),
    cut: @cut.plus(other.cut),
    restored: @restored.plus(other.restored),
  }
}

pub fn Tally.gained(self) -> Int {
  @new.gained + @revised.gained + @moved.gained + @cut.gained + @restored.gained
}

pub fn Tally.lost(self) -> Int {
  @new.lost + @revised.lost + @moved.lost + @cut.lost + @restored.lost
}

pub fn Tally.net(self) -> Int { @gained() - @lost() }

// The words that the writer is credited with writing.
pub spec fn Tally.written(self) -> Int { @new.gained + @revised.gained }

// The words that were replaced or taken out. Those that a revision adds don't count, or a writer
// who saves after each sentence would seem to rework whatever they draft. A new paragraph loses
// words when it has outgrown an earlier version, and dropped some of that. Only a move's losses
// aren't rework, since those words are still in the manuscript.
pub fn Tally.reworked(self) -> Int { @lost() - @moved.lost }
