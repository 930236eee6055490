// The stored data, and the rules that every change has to follow. The tables are private, so a
// route can only reach them through this module, and access.stet says who may.
part access
part applying
part chapter_work
part erasing
part ledger
part net
part net_ledger
part privacy
part promises
part recent
part recording
part renaming
part replacing

import codec
import time { Date }
import server/saved_state { Tx }
import server/store
import ./chapter { ChapterId }
import ./paragraph { Digest, Paragraph, Place, Placed }
import ./period { DayStart, Period }
import ./tally { Figure, Tally }

pub const max_manuscripts = 100  // for each writer
const max_editors = 50           // for each manuscript

pub type Title = Text
  where not it.is_blank() and it.char_count() <= 200, "must have 1 to 200 characters"

// `sort_key` puts a writer's manuscripts in the order that they were started. Those from before
// ids were random have none, and their ids are in that order.
data Manuscript {
  writer_id: Text,
  title: Title,
  last_saved_at: Moment? = none,
  sort_key: Text = "",
  day_start: DayStart = 0,
}

data ManuscriptIndexes { writer: store.Index<Text> }

ManuscriptIndexes is store.Indexes<Text, Manuscript> {
  fn add_keys(edit self, _id: Text, manuscript: Manuscript) { @writer.add(manuscript.writer_id) }
}

data EditorIndexes { editor: store.Index<Text> }

EditorIndexes is store.Indexes<(Text, Text), Moment> {
  fn add_keys(edit self, key: (Text, Text), _added_at: Moment) { @editor.add(key.1) }
}

data Chapter { paragraphs: List<Paragraph> }

spec fn chapter_words(chapter: Chapter) -> Int {
  chapter.paragraphs.sum(paragraph => paragraph.words)
}

fn Chapter.words(self) -> Int {
  claim result == chapter_words(self)

  @paragraphs.sum(paragraph => Int(paragraph.words))
}

// Where a paragraph last was, and the number of the first save that took it out. That's 0 in a row
// from before the net view, when the number wasn't kept, so it counts as gone before any open day.
data Gone { chapter: Text, position: Int, since: Int = 0 }

fn Gone.place(self) -> Place { Place { chapter: @chapter, position: @position } }

// Every key begins with a manuscript's id.
pub type State {
  manuscripts: store.Table<Text, Manuscript, store.InMemory, ManuscriptIndexes> = store.Table(),

  // When each editor was added, by their account's id.
  editors: store.Table<(Text, Text), Moment, store.InMemory, EditorIndexes> = store.Table(),

  chapters: store.Table<(Text, Text), Chapter> = store.Table(),  // by name
  days: store.Table<(Text, Date), Period> = store.Table(),
  chapter_days: store.Table<(Text, ChapterId, Date), Tally> = store.Table(),

  // By name, for the names that a rename has given or taken. A deleted chapter keeps its row.
  chapter_ids: ChapterIds = store.Table(),

  // The time of every save, by its digest.
  saves: store.Table<(Text, Digest), Moment> = store.Table(),

  // Every paragraph that was ever cut or revised.
  gone: store.Table<(Text, Digest), Gone> = store.Table(),

  // Paragraphs that were cut, in case one comes back edited, and what edits dropped from others.
  // They're kept apart so that neither crowds out the other.
  cuts: Recent = store.Table(),
  drops: Recent = store.Table(),

  // The latest day, the chapters that it has changed, by name, and the net work of earlier days.
  open_days: store.Table<Text, OpenDay> = store.Table(),
  openings: store.Table<(Text, Text), Opening> = store.Table(),
  net_days: store.Table<(Text, Date), Tally> = store.Table(),
  net_chapter_days: store.Table<(Text, ChapterId, Date), Tally> = store.Table(),

  // Deleted manuscripts that still have rows, and when to erase some more.
  erasures: store.Table<Text, Moment, store.InMemory, ErasureIndexes> = store.Table(),
}

pub State is store.Tables { chapter_days as store.key_version(2, by: to_chapter_id) }

pub const database = saved_state.Database<State>.new()

pub State is saved_state.Stored {
  keeps_members = true

  fn rules(before: State, after: State, edit tx: Tx) {
    // A new table won't compile until it's listed here.
    State {
      manuscripts,
      editors,
      chapters,
      days,
      chapter_days,
      chapter_ids,
      saves,
      gone,
      cuts,
      drops,
      open_days,
      openings,
      net_days,
      net_chapter_days,
      erasures,
    } = after

    only_own = manuscripts.all_old_rows(before.manuscripts, row => row.writer_id == tx.user_id)
      and manuscripts.all_new_values(
        before.manuscripts,
        row => row.writer_id,
        id => id == tx.user_id,
      )
    kept_only_own = tx.keeps_rule("only its writer can change a manuscript", only_own)
    proved require kept_only_own

    writer_chooses = editors.all_changes(before.editors, ((id, editor_id), _, added_at) => {
      before.may_change(tx, id) or (editor_id == tx.user_id and added_at is none)
    })

    kept_writer_chooses =
      tx.keeps_rule("only its writer chooses a manuscript's editors, who may leave", writer_chooses)
    proved require kept_writer_chooses

    only_own_rows = days.all_changes(before.days, ((id, _), _, _) => before.may_change(tx, id))
      and chapters.all_changes(before.chapters, ((id, _), _, _) => before.may_change(tx, id))
      and chapter_ids.all_changes(before.chapter_ids, ((id, _), _, _) => before.may_change(tx, id))
      and saves.all_changes(before.saves, ((id, _), _, _) => before.may_change(tx, id))
      and gone.all_changes(before.gone, ((id, _), _, _) => before.may_change(tx, id))
      and cuts.all_changes(before.cuts, ((id, _), _, _) => before.may_change(tx, id))
      and drops.all_changes(before.drops, ((id, _), _, _) => before.may_change(tx, id))
      and openings.all_changes(before.openings, ((id, _), _, _) => before.may_change(tx, id))
      and net_days.all_changes(before.net_days, ((id, _), _, _) => before.may_change(tx, id))
      and open_days.all_changes(before.open_days, (id, _, _) => before.may_change(tx, id))
      and erasures.all_changes(before.erasures, (id, _, _) => before.may_change(tx, id))
      and chapter_days.all_changes(
        before.chapter_days,
        ((id, _, _), _, _) => before.may_change(tx, id),
      )
      and net_chapter_days.all_changes(
        before.net_chapter_days,
        ((id, _, _), _, _) => before.may_change(tx, id),
      )
    kept_only_own_rows =
      tx.keeps_rule("only its writer can change what a manuscript holds", only_own_rows)
    proved require kept_only_own_rows

    // Anyone's change may erase, so a manuscript that's still in use mustn't be listed for it.
    deleted_first = erasures.all_changes(
      before.erasures,
      (id, was, _) => was is not none or not manuscripts.has(id),
    )
    kept_deleted_first = tx.keeps_rule("only a deleted manuscript is erased", deleted_first)
    proved require kept_deleted_first

    // Without its row, a repeated save would count again, and a restored paragraph would be new.
    remembers = saves.all_changes(
      before.saves,
      ((id, _), _, now) => now is not none or before.erasures.has(id),
    )
      and gone.all_changes(
        before.gone,
        ((id, _), _, now) => now is not none or before.erasures.has(id),
      )
    kept_remembers = tx.keeps_rule("a save or a cut paragraph is never forgotten", remembers)
    proved require kept_remembers

    stays_put = days.all_changes(before.days, ((id, _), was, now) => {
      (was?.saves else 0) <= (now?.saves else 0) or before.erasures.has(id)
    })

    kept_stays_put = tx.keeps_rule("a day never loses a save", stays_put)
    proved require kept_stays_put

    is_final = net_days.all_changes(
      before.net_days,
      ((id, _), was, _) => was is none or before.erasures.has(id),
    )
      and net_chapter_days.all_changes(
        before.net_chapter_days,
        ((id, _, _), was, _) => was is none or before.erasures.has(id),
      )
    kept_is_final = tx.keeps_rule("a past day's net work never changes", is_final)
    proved require kept_is_final

    adds_up = days.total_change(before.days, day => day.tally.net())
      == chapters.total_change(before.chapters, chapter => chapter.words())
    tx.guard_rule("words gained minus words lost is the change in length", adds_up)

    // These would take too long to check, so they're only proved.
    if not tx.skips_proof {
      // The last rule adds all manuscripts and days together. This says the same of each.
      proved require if before.is_balanced() { after.is_balanced() }

      // No two chapters' work is stored together.
      proved require if before.keeps_chapters_apart() { after.keeps_chapters_apart() }

      // No paragraph leaves a chapter without being remembered.
      proved require every id: Text { before.erasures.has(id) or after.remembers_all(before, id) }
    }
  }
}

// One manuscript's rows, in order, by the rest of their keys.
fn rows_under<K: store.SavedKey + Ordered, V: Copy + Owned>(
  table: store.Table<(Text, K), V>,
  id: Str,
) -> List<(K, V)> {
  claim lists_rows(result, table, id)

  table.all().under(id).to_list().map(((key, row)) => (key.1, row))
}

fn State.days_of(self, id: Str) -> List<(Date, Period)> {
  claim result == days_in(@days, id)

  days = rows_under(@days, id)
  proof only_one_listing(@days, id, days)
  days
}

fn State.manuscript_ids(self, writer_id: Str) -> List<Text> {
  @manuscripts.all_with_key(it => it.writer, writer_id).keys()
}

// Returns the new manuscript's id.
pub fn State.add_manuscript(edit self, edit tx: Tx, title: Title) -> Text {
  if @manuscript_ids(tx.user_id).size >= max_manuscripts {
    fail error.conflict("You have too many manuscripts.", code: "over_quota")
  }

  // Editors see the id, and one from `new_id` would tell them when it was made.
  id = codec.hex(Random.bytes(16))
  sort_key = tx.new_id()
  @manuscripts.insert(id, Manuscript { writer_id: tx.user_id, title, sort_key })
  id
}
