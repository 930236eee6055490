// Sharing out a day's net work among its chapters.
part of state

import ./tally { Change }

fn DaySoFar.work_by_chapter(self, changes: [Change]) -> Map<ChapterId, Tally> {
  shares = share_out(changes, @first_chapters(), @chapters)
  var work = Map.of_pairs(shares.map((chapter, share) => (copy chapter, Tally.of(share))))
  if @renamed.is_empty() { return work }

  unrenamed = @shares_without_renames()
  for chapter in Set.of(shares.keys() + unrenamed.keys()) {
    share = shares.get(chapter) else []
    own = Tally.of(with_losses_of(share, unrenamed.get(chapter) else []))
    if @renamed.has(chapter) or own.reworked() != Tally.of(share).reworked() { work[chapter] = own }
  }

  work
}

// A removal's place has a name from the start of the day, and any other change's from its end.
fn share_out(
  changes: [Change],
  first: [NamedChapter],
  last: [NamedChapter],
) -> Map<ChapterId, List<Change>> {
  (first_ids, last_ids) = (ids_by_name(first), ids_by_name(last))
  changes.group_by(change => {
    name = change.placed.place.chapter
    if change.is_removal() { first_ids[name] } else { last_ids[name] }
  })
}

// A comparison goes by names, so it can take a renamed chapter's paragraph for a revision of its
// namesake's, or charge its losses to a third. This one knows each chapter by its id.
fn DaySoFar.shares_without_renames(self) -> Map<ChapterId, List<Change>> {
  discarded = Map.of(@openings, ((_, opening)) => (opening.id, Set.of(opening.discarded)))
  first = named_by_id(@first_chapters())
  last = named_by_id(@in_first_order())
  var before = List<Placed>(), history = copy @history
  for chapter in first {
    for placed in take place_in(chapter.name, chapter.paragraphs) {
      // What went with a replaced chapter is no chapter's loss, so it's taken as already cut.
      if discarded.get(chapter.id) is some(digests) and digests.has(placed.paragraph.digest) {
        history.gone[placed.paragraph.digest] = placed.place
        history.cuts.push(placed)
      } else {
        before.push(placed)
      }
    }
  }

  share_out(compare.compare(before, place_all(last), history).changes, first, last)
}

// The chapters, in order of the first name that each had that day. Their order settles ties, so a
// rename mustn't change it.
fn DaySoFar.in_first_order(self) -> List<NamedChapter> {
  // One that's renamed, deleted and put back has an empty opening too, under its later name.
  var names = Map<ChapterId, Text>()
  for chapter in @first_chapters() {
    if not chapter.paragraphs.is_empty() or not names.has(chapter.id) {
      names[chapter.id] = chapter.name
    }
  }

  @chapters.sorted_by(it => (names.get(it.id) else it.id.first_name, it.id.since, it.id.first_name))
}

fn named_by_id(chapters: [NamedChapter]) -> List<NamedChapter> {
  chapters.map(it => NamedChapter { ..it, name: "{it.id.since} {it.id.first_name}" })
}

// Both are one chapter's changes. A paragraph that loses words in either gets those in `other`.
fn with_losses_of(changes: [Change], other: [Change]) -> List<Change> {
  trimmed = (changes + other).filter(it => it.lost > 0 and not it.is_removal())
  positions = Set.of(trimmed.map(it => it.placed.place.position))
  changes.filter(it => not is_losing(it, positions)) + other.filter(it => is_losing(it, positions))
}

fn is_losing(change: Change, trimmed_positions: Set<Int>) -> Bool {
  change.is_removal() or trimmed_positions.has(change.placed.place.position)
}

fn ids_by_name(chapters: [NamedChapter]) -> Map<Text, ChapterId> {
  Map.of(chapters, chapter => (chapter.name, chapter.id))
}

// The chapter that had a name when the day began, and the one that has it now.
data NameHolders { name: Text, was: ChapterId, now: ChapterId }

// The chapters that gave up one of these names, or were renamed to it.
fn OpenDay.find_renamed(self, names: [NameHolders]) -> Set<ChapterId> {
  var renamed = Set<ChapterId>()
  for NameHolders { name, was, now } in names {
    if was == now { continue }
    renamed.add(was)
    starts_afresh = now.first_name == name and now.since > @earlier_saves
    if not starts_afresh { renamed.add(now) }
  }

  renamed
}

// Notes what a save cut from the chapters that it replaced. Call it before they lose their names.
fn State.note_discarded(edit self, id: Str, renames: Renames, changes: [Change]) {
  claim @differs_only_in(old self, id)
  claim @has_openings_of(old self, id)

  var discarded = Map<ChapterId, Set<Digest>>()
  for change in changes {
    Placed { place, paragraph } = change.placed
    if change.kind == :cut and renames.old_names.has(place.chapter) {
      discarded.get_or_insert(chapter_id(@chapter_ids, id, place.chapter), Set())
        .add(paragraph.digest)
    }
  }

  if discarded.is_empty() { return }
  for (name, opening) in rows_under(@openings, id) {
    digests = discarded.get(opening.id) else continue
    own = opening.paragraphs.map(it => it.digest).filter(digest => digests.has(digest))
    @openings.put((id, name), Opening { ..opening, discarded: own })
  }
}

// The open day's work on each chapter, if it's one of those dates.
fn State.open_chapter_work(self, id: Str, dates: Dates) -> Map<ChapterId, Tally> {
  open = @open_days.get(id) else return Map()
  if not dates.has(open.date) { return Map() }
  day = @day_so_far(id, open)
  day.work_by_chapter(day.changes())
}

// Those of the dates that come before the first day with net work.
fn State.older_dates(self, id: Str, dates: Dates) -> Dates {
  (first, _) = @days_of(id).first_where(((date, _)) => {
    @net_days.has((id, date)) or @open_days.get(id)?.date == date
  }) else return dates

  dates.before(first)
}
