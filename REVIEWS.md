# Reviews

## 2027-01-07, at c250504

Four bugs, all seen on the built server. None is in the hour at which a day starts, and none loses
data. The inputs use README.md's three-word phrases and a new manuscript. Monday is 2026-12-21. No
word occurs twice, except in copies.

### Bugs, worst first

**1. Renaming one chapter changes another's net rework.**
- Input: on Monday, "one" has a paragraph of 120 words. Tuesday's first save trims it to its first
  60, its second copies that to "backup", and its third renames "one" to "two".
- Right: `chapters?view=net` gives "two" a `reworked` of 60 and "backup" 0, as before the rename. By
  rule 8 no chapter gets another's rework, and "backup" never had those words. The exception in
  NOTES.md is only for the renamed chapter.
- Got: both have 60, and "backup" tops the ranking. The next day's save makes that permanent. If
  "backup" is instead renamed on Tuesday too, its own rework goes from 60 to 0, which rule 8 forbids.
- It needs no copy. On Monday "two" also has a paragraph of 60. On Tuesday "one" keeps its first 50
  words, and "two" gets the last 50 as a second paragraph. Net rework is 20 and 0. Once "one" is
  renamed "zed" that day, it's 20 and 20.
- Rework can vanish too. On Monday "a" and "b" each have a paragraph of their own, and then the same
  one of 60 words. On Tuesday "a" cuts that, and "b" adds five words to it. "a" has a net rework of
  60, and 0 once "b" is renamed "c" that day.

**2. A passage that's pasted within its own paragraph counts as written.**
- Input: save a paragraph of 120 words. Paste a copy of its first 40 at its end, and save. Delete
  the first 40, and save.
- Right: about 38 words are moved, and only those at the join are written. Rule 1 covers a passage
  that's moved in two saves, and NOTES.md says that a copy of eight fingerprints is recognized.
- Got: the second save gains all 40 as `revised`, and nothing is moved. Deleting first and then
  pasting gives 38 restored and 2 revised.

**3. A passage that's moved in one save can be all rework, in both views.**
- Input: on Monday, "one" and "two" each have a paragraph of 400 words. One save on Tuesday moves
  the last 100 words of the first to the end of the second.
- Right: "one" has a `reworked` of about 2, for the join. README.md says that rework is what's lost
  to revision, cuts or going back. NOTES.md makes a move rework only if it takes two saves.
- Got: "one" has 100, lost as `revised`, though the same receipt has "two" gaining 98 as `moved`.
  With paragraphs of 120 words, moving 10, 20 or 31 words is that much rework, but moving 32 is 2.

**4. Deleted words aren't rework if what's left has a copy.**
- Input: on Monday, "a" and "b" have the same paragraph of 120 words, beside one of their own. One
  save on Tuesday, which lists "b" first, trims it to its first 60 in both.
- Right: each has a `reworked` of 60, since those words are now nowhere in the manuscript.
- Got: one of the two losses is `moved`. The default view has "b" at 60 and "a" at 0, and the net
  view has "a" at 60 and "b" at 0.
- Likewise, save 120 words in "one", then those and 60 more as one paragraph in "two". The next day,
  delete the 60. They're lost as `moved`, and `reworked` is 0 in both views, though deleting 59
  gives 59. An earlier ticket called those same figures a fault.

### Known gaps, for the owner to decide

README.md or NOTES.md names each of these, and each could hurt a user.
- **Short pieces of old text count as written.** A cut paragraph of 120 words that came back as 15
  lines of 8 was 120 new words. So were 60 words that were deleted five at a save, and pasted
  elsewhere the next day. 14 words that were copied between paragraphs of 400 were gained as revised.
- **A same-day draft counts twice in the net view.** Writing 120 words, and then copying them to
  another chapter with one word added, gave 241 new words. The default view gave 121 written.
- **A rename with an edit loses the chapter's history.** With one word added in that save, its
  `reworked` went from 120 to 0 in both views.
- **Saving part of a paragraph charges the chapter that gets it.** Cutting 120 words from "one", and
  keeping 35 of them in "two", gave "two" 85 of rework and "one" none.
- **An undo within a second is dropped,** if `saved_at` has no fraction. Of saves of 120, 240 and 120
  words, the third got 200 as a repeat, and the length stayed 240.
- **A wrong offset can't be put right.** After a save at 2026-12-22T12:00:00+23:59, one on Monday at
  09:00-05:00 counted toward Tuesday.
- **An editor can single out a late save.** A finished week's length read 120, and then 180. An
  offset of -23:59 is accepted too, though rule 7 doesn't cover one west of -12:00.
- **An editor can work out the hour,** and sees Monday's small hours by subtraction if it's raised
  that morning. I read this in the tests, and didn't try it, since it needs a Monday's clock.
- **Near twins show as cut.** Changing a word in each of 20 near twins of 121 words gave 516 of rework.
- **A save within the limits can get 413.** Replacing the largest manuscript did, with chapter names
  of about 790 bytes. Sent in two halves, it was accepted.

I didn't try to fill the server from a few accounts, which the owner has accepted.

### What else I tried, and found right

- The hour: its edges and odd JSON, the last instant before it, odd offsets, leap days and seconds,
  1970, and changing it between saves. Odd dates and views in queries, and odd names.
- About 12,000 drawn histories of edits, moves, copies, renames, flights and changes of hour. Each
  save went to the right day, and a drawn day's net work equaled that of one save in its place. They
  also ran into bugs 1 and 2. In real prose, 98% of fresh words counted as new, and shuffling its
  paragraphs was all moves.
- An editor, a stranger and no token on a manuscript's routes. Twenty posts of one save, racing
  changes of the hour, counted once. All 1,484 acknowledged saves survived four kills.
- Data from the first release and from before the net view, and data behind a link. The server
  refused to start on data that was in use, or on a journal that was cut short.
- A million fingerprints as 1,000 chapters, one chapter, one paragraph and repetitive text, each
  replaced, renamed, reported and deleted. No request took over 5 seconds, and memory peaked at
  1.2 GB. For a novel, each took under a tenth of a second.

## 2027-01-07, a second review, at 14bc649

Five more bugs, all seen on the built server, and all in how work is counted. None loses data or
shows it to the wrong person. The code is as it was for the review above, so its four bugs stand,
and its conventions hold here. Figures are the same in both views, unless one is named.

### Bugs, worst first

**5. Joining or splitting paragraphs counts as writing and rework, if they share phrases.**
- Input: on Monday, "one" has two paragraphs of 60 words, which end in the same refrain of 30.
  Tuesday's save only deletes the break between them.
- Right: nothing is gained or lost, as when they share no phrases. No word was written or deleted,
  and NOTES.md allows only a few words at a join.
- Got: 20 words are gained as `revised` and 20 are lost, so `reworked` is 20. It's the same if one of
  them comes from another chapter, which rule 1 forbids. Splitting such a paragraph is 20 of rework.
- Ordinary prose does it too. I took the 485 paragraphs of Newton's *Opticks* that have 20 words or
  more, and joined them in pairs. That gave 824 words written and 824 of rework, where paragraphs of
  those sizes with no repeats gave 0. Joining all its paragraphs in thirties gave 3,713 of each.

**6. Renaming a draft over its original can give it the original's net rework.**
- Input: on Monday, "one" has a paragraph of 120 words. Tuesday's first save adds a word to its end.
  Its second gives "draft" a paragraph of the first 60 and 60 fresh words. Its third renames "draft"
  to "one".
- Right: `chapters?view=net` gives it a `reworked` of 0, as it had just before the rename (rule 8).
  README.md says that what a day cuts from a replaced chapter counts for no chapter.
- Got: 62, which the next day's save makes permanent. Without that one added word, it's 0.
- A change that's undone does it too. On Monday "one" has 120 words and "draft" has 60. Tuesday's
  five saves rename "one" to "two", delete "two", put it back, rename "draft" to "two", and add the
  first 60 of the 120 to it as a second paragraph. Its net rework is 60. It's 0 without the second
  and third saves, though rule 9 says that those can't matter, and 0 with "end" in place of "two".

**7. A hard revision counts the words that it kept as cut, and then as moved.**
- Input: on Monday, "one" has five paragraphs of 100 words. Tuesday's save condenses them into one,
  made of the first 20 words of each.
- Right: one revised paragraph, and about 400 words lost. By NOTES.md a merge is a revision, and so
  is a paragraph with a quarter of its words from those that the save removed. This has all of them.
- Got: all 500 words are cut, and `reworked` is 500. Another 90 are gained as `moved`, from position
  1 to position 1. Keeping the same words as five paragraphs gives 400, and no move.
- Likewise, keep the first 90 words of a paragraph of 400. If the save adds 250 fresh words to them,
  rework is 312. If it adds 310, rework is 400 and 88 words are moved, though added words aren't
  rework.

**8. With two-word phrases, a fifth of fresh prose is shown as moved.**
- Input: fingerprint each run of two words. Save all of *Opticks* but its last 60 paragraphs, and
  then those, which have 15,350 words, as a second chapter.
- Right: nearly all are new, as 99% are with three-word phrases. README.md says that any scheme works
  if it stays the same, and NOTES.md allows a few percent for very repetitive prose.
- Got: 61% are new, 19% revised and 20% moved. With a fingerprint for each word, 73% are moved. With
  three-word phrases and four hex digits, 5% are.

**9. Restored and copied words are all given one kind if they land in one paragraph.**
- Input: on Monday, "one" has paragraphs of 60 and 50 words. Tuesday cuts the first. Wednesday gives
  "two" one paragraph, which is the cut one joined to a copy of the other.
- Right: about 60 words are restored and 50 moved, since only 60 were ever cut.
- Got: 110 are restored. If the second paragraph has 70 words, 130 are moved and none is restored.

### More known gaps, for the owner to decide

Each of these follows from a rule in README.md or NOTES.md, and could hurt a user.
- **A backup chapter hides rework.** I copied a paragraph of 120 words to "backup", rewrote half of
  the original that day, and deleted the backup the next. The chapter's `reworked` was 62, but 0 in
  the net view. With a backup from the day before, rewriting 80 words gave 82 in both views, and
  rewriting 100 or all 120 gave 0.
- **A backup can take the chapter's history.** One save that copied "one" to "backup" and added a
  paragraph to "one" was a rename. Its 60 of rework went to "backup", and left the ranking with it.
- **So can a placeholder.** "one" was cut from 120 words to "TODO". A later save rewrote it, and began
  "three" with "TODO". "three" then topped the ranking with 120, and "one" had 0.
- **Undoing a rename doesn't bring back the replaced chapter's work.** I renamed "two" over "one",
  and put both back with the next save. The rework of "one" went from 60 to 0 for good.
- **A dense revision is new writing.** Changing every third word of 100 gave 100 new and 100 cut.
- **Cuts that were undone crowd out real ones.** After a novel of 120,000 words was deleted and put
  back twice, an earlier cut of 120 words that came back with a word added was 121 new words.
- **Moving a paragraph over a scene break shows no work,** if the chapter has two such breaks.
- **A full history stops all of a writer's manuscripts.** After 21 saves of 50,000 fresh paragraphs
  to one, a save to another got 409. The only way on is to delete a manuscript, with its history.
- **A day that's too big for the server stops its manuscript.** With `STET_MEMORY=1G`, a day's ten
  saves that changed 50,000 repetitive paragraphs were accepted. Its net report then failed, and saves
  on later days, even an empty one, got 507 and "ask for less at a time". README.md does say 4 GB.

### What else I tried, and found right

- Accounts: editors with odd names, a deleted editor's or writer's name taken again, a logout across
  a kill, and the limits of 100 manuscripts and 50 editors. `/shared` gave 300 manuscripts once each,
  and its cursor gave another account nothing.
- Bad paragraphs, and missing, null and repeated fields. Prose that was sent by mistake was refused,
  and wasn't logged. A save that was repeated under an `Idempotency-Key` counted once.
- A server of 256 MB that was filled with 137 novels. It kept them all through a kill, and took saves
  again after some were deleted. It also recovered from a kill just after an account was deleted.
- A novel with 6,000 saves over 2,000 days, and full memories of cuts and drops. No ordinary save or
  report took over 60 ms, and all six reports added up, and were the same after a kill.
- Six net reports at once of a day that changed 50,000 repetitive paragraphs. They took 8 seconds and
  4.7 GB in all, and didn't hold up another writer. Deleting the manuscript during one did no harm.
