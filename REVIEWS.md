# Reviews

## 2027-01-07, at c250504

Four bugs, all seen on the built server. None is in the hour at which a day starts, and none loses
data. The inputs use README.md's three-word phrases and a new manuscript. Monday is 2026-12-21. No
word occurs twice, except in copies.

### Bugs, worst first

**1. Renaming one chapter changes another's net rework.**
- Input: on Monday, "one" has a paragraph of 120 words. Tuesday's first save trims it to its first
  60, its second copies that to "backup", and its third renames "one" to "two".
- Right: `chapters?view=net` gives "two" a `reworked` of 60 and "backup" 0, as before the rename. By
  rule 8 no chapter gets another's rework, and "backup" never had those words. The exception in
  NOTES.md is only for the renamed chapter.
- Got: both have 60, and "backup" tops the ranking. The next day's save makes that permanent. If
  "backup" is instead renamed on Tuesday too, its own rework goes from 60 to 0, which rule 8 forbids.
- It needs no copy. On Monday "two" also has a paragraph of 60. On Tuesday "one" keeps its first 50
  words, and "two" gets the last 50 as a second paragraph. Net rework is 20 and 0. Once "one" is
  renamed "zed" that day, it's 20 and 20.
- Rework can vanish too. On Monday "a" and "b" each have a paragraph of their own, and then the same
  one of 60 words. On Tuesday "a" cuts that, and "b" adds five words to it. "a" has a net rework of
  60, and 0 once "b" is renamed "c" that day.

**2. A passage that's pasted within its own paragraph counts as written.**
- Input: save a paragraph of 120 words. Paste a copy of its first 40 at its end, and save. Delete
  the first 40, and save.
- Right: about 38 words are moved, and only those at the join are written. Rule 1 covers a passage
  that's moved in two saves, and NOTES.md says that a copy of eight fingerprints is recognized.
- Got: the second save gains all 40 as `revised`, and nothing is moved. Deleting first and then
  pasting gives 38 restored and 2 revised.

**3. A passage that's moved in one save can be all rework, in both views.**
- Input: on Monday, "one" and "two" each have a paragraph of 400 words. One save on Tuesday moves
  the last 100 words of the first to the end of the second.
- Right: "one" has a `reworked` of about 2, for the join. README.md says that rework is what's lost
  to revision, cuts or going back. NOTES.md makes a move rework only if it takes two saves.
- Got: "one" has 100, lost as `revised`, though the same receipt has "two" gaining 98 as `moved`.
  With paragraphs of 120 words, moving 10, 20 or 31 words is that much rework, but moving 32 is 2.

**4. Deleted words aren't rework if what's left has a copy.**
- Input: on Monday, "a" and "b" have the same paragraph of 120 words, beside one of their own. One
  save on Tuesday, which lists "b" first, trims it to its first 60 in both.
- Right: each has a `reworked` of 60, since those words are now nowhere in the manuscript.
- Got: one of the two losses is `moved`. The default view has "b" at 60 and "a" at 0, and the net
  view has "a" at 60 and "b" at 0.
- Likewise, save 120 words in "one", then those and 60 more as one paragraph in "two". The next day,
  delete the 60. They're lost as `moved`, and `reworked` is 0 in both views, though deleting 59
  gives 59. An earlier ticket called those same figures a fault.

### Known gaps, for the owner to decide

README.md or NOTES.md names each of these, and each could hurt a user.
- **Short pieces of old text count as written.** A cut paragraph of 120 words that came back as 15
  lines of 8 was 120 new words. So were 60 words that were deleted five at a save, and pasted
  elsewhere the next day. 14 words that were copied between paragraphs of 400 were gained as revised.
- **A same-day draft counts twice in the net view.** Writing 120 words, and then copying them to
  another chapter with one word added, gave 241 new words. The default view gave 121 written.
- **A rename with an edit loses the chapter's history.** With one word added in that save, its
  `reworked` went from 120 to 0 in both views.
- **Saving part of a paragraph charges the chapter that gets it.** Cutting 120 words from "one", and
  keeping 35 of them in "two", gave "two" 85 of rework and "one" none.
- **An undo within a second is dropped,** if `saved_at` has no fraction. Of saves of 120, 240 and 120
  words, the third got 200 as a repeat, and the length stayed 240.
- **A wrong offset can't be put right.** After a save at 2026-12-22T12:00:00+23:59, one on Monday at
  09:00-05:00 counted toward Tuesday.
- **An editor can single out a late save.** A finished week's length read 120, and then 180. An
  offset of -23:59 is accepted too, though rule 7 doesn't cover one west of -12:00.
- **An editor can work out the hour,** and sees Monday's small hours by subtraction if it's raised
  that morning. I read this in the tests, and didn't try it, since it needs a Monday's clock.
- **Near twins show as cut.** Changing a word in each of 20 near twins of 121 words gave 516 of rework.
- **A save within the limits can get 413.** Replacing the largest manuscript did, with chapter names
  of about 790 bytes. Sent in two halves, it was accepted.

I didn't try to fill the server from a few accounts, which the owner has accepted.

### What else I tried, and found right

- The hour: its edges and odd JSON, the last instant before it, odd offsets, leap days and seconds,
  1970, and changing it between saves. Odd dates and views in queries, and odd names.
- About 12,000 drawn histories of edits, moves, copies, renames, flights and changes of hour. Each
  save went to the right day, and a drawn day's net work equaled that of one save in its place. They
  also ran into bugs 1 and 2. In real prose, 98% of fresh words counted as new, and shuffling its
  paragraphs was all moves.
- An editor, a stranger and no token on a manuscript's routes. Twenty posts of one save, racing
  changes of the hour, counted once. All 1,484 acknowledged saves survived four kills.
- Data from the first release and from before the net view, and data behind a link. The server
  refused to start on data that was in use, or on a journal that was cut short.
- A million fingerprints as 1,000 chapters, one chapter, one paragraph and repetitive text, each
  replaced, renamed, reported and deleted. No request took over 5 seconds, and memory peaked at
  1.2 GB. For a novel, each took under a tenth of a second.
