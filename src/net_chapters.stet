// Sharing out a day's net work among its chapters.
part of state

import ./replacing { Replacement, Trace }
import ./save { Save }
import ./tally { Change }

fn DaySoFar.work_by_chapter(self, changes: [Change]) -> Map<ChapterId, Tally> {
  shares = share_out(changes, @first_chapters(), @chapters)
  var work = Map.of_pairs(shares.map((chapter, share) => (copy chapter, Tally.of(share))))

  // A chapter that was renamed and renamed back may have replaced another meanwhile.
  has_replaced =
    not @corrections.is_empty() or @openings.any(((_, it)) => not it.remnants.is_empty())
  if @renamed.is_empty() and not has_replaced { return work }

  unrenamed = @shares_without_renames()
  for chapter in Set.of(shares.keys() + unrenamed.keys() + @corrections.keys()) {
    share = shares.get(chapter) else []
    own = Tally.of(with_losses_of(share, unrenamed.get(chapter) else []))
    rework = @corrected(chapter, own.reworked())
    if @renamed.has(chapter) or rework != Tally.of(share).reworked() {
      work[chapter] = own.with_rework(rework)
    }
  }

  work
}

// Later saves may have put back the words that a correction takes off.
fn DaySoFar.corrected(self, chapter: ChapterId, rework: Int) -> Size {
  max(rework + (@corrections.get(chapter) else 0), 0)
}

// A removal's place has a name from the start of the day, and any other change's from its end.
fn share_out(
  changes: [Change],
  first: [NamedChapter],
  last: [NamedChapter],
) -> Map<ChapterId, List<Change>> {
  (first_ids, last_ids) = (ids_by_name(first), ids_by_name(last))
  changes.group_by(change => {
    name = change.placed.place.chapter
    if change.is_removal() { first_ids[name] } else { last_ids[name] }
  })
}

// A comparison goes by names, so it can take a renamed chapter's paragraph for a revision of its
// namesake's, or charge its losses to a third. This one knows each chapter by its id.
fn DaySoFar.shares_without_renames(self) -> Map<ChapterId, List<Change>> {
  (first, last) = (named_by_id(@first_chapters()), named_by_id(@in_first_order()))
  (before, discarded) = @first_text()

  // What went with a replaced chapter is no chapter's loss, so it's taken as already cut.
  var history = copy @history
  standing = Set.of(before.map(it => it.paragraph.digest))
  for placed in discarded {
    if not standing.has(placed.paragraph.digest) {
      history.gone[placed.paragraph.digest] = placed.place
    }

    history.cuts.push(placed)
  }

  share_out(compare.compare(before, place_all(last), history).changes, first, last)
}

// Returns what replaced chapters have left of the text that the day began with, and the paragraphs
// that they took from. Both have chapters named by id.
fn DaySoFar.first_text(self) -> (List<Placed>, List<Placed>) {
  remnants = Map.of(@openings, ((name, opening)) => (name, Map.of_pairs(opening.remnants)))
  var left = List<Placed>(), discarded = List<Placed>()
  for chapter in @first_chapters() {
    for placed in take place_in(chapter.id.label(), chapter.paragraphs) {
      if remnants.get(chapter.name) is some(own)
          and own.get(placed.place.position) is some(remnant) {
        if remnant is some(paragraph) { left.push(Placed { place: placed.place, paragraph }) }
        discarded.push(placed)
      } else {
        left.push(placed)
      }
    }
  }

  (left, discarded)
}

// The chapters, in order of the first name that each had that day. Their order settles ties, so a
// rename mustn't change it.
fn DaySoFar.in_first_order(self) -> List<NamedChapter> {
  // One that's renamed, deleted and put back has an empty opening too, under its later name.
  var names = Map<ChapterId, Text>()
  for chapter in @first_chapters() {
    if not chapter.paragraphs.is_empty() or not names.has(chapter.id) {
      names[chapter.id] = chapter.name
    }
  }

  @chapters.sorted_by(it => (names.get(it.id) else it.id.first_name, it.id.since, it.id.first_name))
}

fn ChapterId.label(self) -> Text { "{@since} {@first_name}" }

fn named_by_id(chapters: [NamedChapter]) -> List<NamedChapter> {
  chapters.map(it => NamedChapter { ..it, name: it.id.label() })
}

// Both are one chapter's changes. A paragraph that loses words in either gets those in `other`.
fn with_losses_of(changes: [Change], other: [Change]) -> List<Change> {
  trimmed = (changes + other).filter(it => it.lost > 0 and not it.is_removal())
  positions = Set.of(trimmed.map(it => it.placed.place.position))
  changes.filter(it => not is_losing(it, positions)) + other.filter(it => is_losing(it, positions))
}

fn is_losing(change: Change, trimmed_positions: Set<Int>) -> Bool {
  change.is_removal() or trimmed_positions.has(change.placed.place.position)
}

fn ids_by_name(chapters: [NamedChapter]) -> Map<Text, ChapterId> {
  Map.of(chapters, chapter => (chapter.name, chapter.id))
}

// The chapter that had a name when the day began, and the one that has it now.
data NameHolders { name: Text, was: ChapterId, now: ChapterId }

// The chapters that gave up one of these names, or were renamed to it.
fn OpenDay.find_renamed(self, names: [NameHolders]) -> Set<ChapterId> {
  var renamed = Set<ChapterId>()
  for NameHolders { name, was, now } in names {
    if was == now { continue }
    renamed.add(was)
    starts_afresh = now.first_name == name and now.since > @earlier_saves
    if not starts_afresh { renamed.add(now) }
  }

  renamed
}

// What the open day has to keep when a save replaces chapters. `remnants` is keyed like `openings`.
data Replaced { remnants: Map<Text, Remnants>, corrections: Corrections }

// Call this once the save's chapters have their openings, and before it changes any.
fn State.find_replaced(self, id: Str, save: Save, renames: Renames) -> Replaced? {
  names = Set.of(renames.old_names.keys().filter(name => @chapters.has((id, name))))
    .difference(renames.vacated)
  if names.is_empty() { return none }

  @day_so_far(id, try @open_days.get(id)).replace(Replacement {
    chapters: Set.of(names.map(name => chapter_id(@chapter_ids, id, name).label())),
    rescued: @find_rescued(id, save, renames, names),
  })
}

fn DaySoFar.replace(take self, replacement: Replacement) -> Replaced {
  was = @uncorrected_rework()
  found =
    Trace(@first_text().0, place_all(named_by_id(@in_first_order()))).find_remnants(replacement)
  places = found.keys().group_by(place => place.chapter)
  var remnants = Map<Text, Remnants>()
  for edit (name, opening) in @openings {
    if opening.paragraphs.is_empty() { continue }  // It may have the same id as one that isn't.
    var own = Map.of_pairs(opening.remnants)
    for place in places.get(opening.id.label()) else continue { own[place.position] = found[place] }
    opening.remnants = own.map((position, left) => (position, copy left))
    remnants[name] = opening.remnants
  }

  for edit chapter in @chapters {
    if replacement.chapters.has(chapter.id.label()) {
      chapter.paragraphs.retain(it => replacement.rescued.has(it.digest))
    }
  }

  var corrections = Corrections()
  for chapter, now in @uncorrected_rework() {
    words = @corrected(chapter, was[chapter]) - now
    if words != 0 and not replacement.chapters.has(chapter.label()) {
      corrections.push((chapter, words))
    }
  }

  Replaced { remnants, corrections }
}

fn DaySoFar.uncorrected_rework(self) -> Map<ChapterId, Int> {
  shares = @shares_without_renames()
  Map.of(@chapters, it => (it.id, Tally.of(shares.get(it.id) else []).reworked()))
}

// The paragraphs that the same save moves out of those chapters. A renamed one takes none.
fn State.find_rescued(
  self,
  id: Str,
  save: Save,
  renames: Renames,
  replaced: Set<Text>,
) -> Set<Digest> {
  names = save.chapters.keys()
  before = names.flat_map(name => @placed_in(id, name))
  places = Trace(before, names.flat_map(name => place_in(name, save.chapters[name]))).new_places()
  rescued = before.filter(it => {
    replaced.has(it.place.chapter)
      and places.get(it.place) is some(to)
      and not renames.old_names.has(to.chapter)
  })

  Set.of(rescued.map(it => it.paragraph.digest))
}

fn State.keep_replaced(edit self, id: Str, found: Replaced?) {
  claim @differs_only_in(old self, id)
  claim @has_openings_of(old self, id)
  claim @has_open_day_of(old self, id)

  replaced = found else return
  open = @open_days.get(id) else panic("they were found for the open day")
  @open_days.put(id, OpenDay { ..open, corrections: replaced.corrections })
  for name, remnants in replaced.remnants {
    opening = @openings.get((id, name)) else panic("an opening with paragraphs lasts all day")
    @openings.put((id, name), Opening { ..opening, remnants })
  }
}

// The open day's work on each chapter, if it's one of those dates.
fn State.open_chapter_work(self, id: Str, dates: Dates) -> Map<ChapterId, Tally> {
  open = @open_days.get(id) else return Map()
  if not dates.has(open.date) { return Map() }
  day = @day_so_far(id, open)
  day.work_by_chapter(day.changes())
}

// Those of the dates that come before the first day with net work.
fn State.older_dates(self, id: Str, dates: Dates) -> Dates {
  (first, _) = @days_of(id).first_where(((date, _)) => {
    @net_days.has((id, date)) or @open_days.get(id)?.date == date
  }) else return dates

  dates.before(first)
}
