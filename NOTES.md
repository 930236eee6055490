# Notes

## Open questions
None.

## Rules that must always hold
1. Moving a paragraph or a passage, within a chapter or to another, never counts as new writing, in
   one save or in two.
2. Restoring a cut paragraph unchanged never counts as new writing.
3. Words gained minus words lost equals the change in my manuscript's length, for every save, day
   and week.
4. A save that's posted twice changes nothing, however late the repeat comes.
5. A save that was acknowledged is never lost.
6. Only I can change my manuscript or see its days and chapters. The editors I choose see weekly
   totals, and nobody else sees anything.
7. Nothing that I save in a week changes what my editor sees before that week has ended.
8. Renaming a chapter never changes its rework, or gives it another's. A rename that replaces no
   chapter changes no chapter's rework, and a chapter never gets the rework of one that it replaces.
9. How often I save during a day never changes that day's net work.
10. Once a later day has a save, a day's net work never changes.
11. Changing the hour at which my day starts never moves a recorded save to another day.
12. Only I can change my manuscript's hour.
13. Moving a recognized passage in one save, or joining or splitting paragraphs, is neither writing
    nor rework, apart from short lines and a few words at each join.

Rules 1 to 8 and 13 hold in both views. In the net view, 1, 2 and 13 are about text from earlier days.

## Other rules that a user would notice
- Two paragraphs are the same if they have the same word count and the same set of fingerprints.
- An existing draft's first save is new writing, apart from repeats. To keep it out of today's work,
  give that save an earlier time.
- Words that a save adds to a paragraph are gained in revision, unless it grows to over four times
  its size. They aren't rework.
- Words that a save takes out of one paragraph, and that are recognized in another, aren't rework,
  whether the rest of their paragraph is kept or cut. If they're under a quarter of both paragraphs,
  the first loses them as moved. Otherwise they're neither gained nor lost.
- A move in two saves, source first, is a loss and then a restore, and the loss is rework. If a
  whole paragraph arrives first, both halves are moves. But if the copy was edited, or is only part
  of a paragraph, removing the original is rework.
- A paragraph is revised if at least a quarter of its words come from paragraphs that the same save
  removed, in any chapter. Splits and merges are revisions. One that keeps under a quarter of its
  words is cut.
- Each fingerprint stands for an equal share of its paragraph's words. So with three-word phrases,
  changing one word shows as about three lost and three gained. If one version of a paragraph repeats
  a passage and the other doesn't, the share is that of the one that doesn't.
- A copy of a paragraph that's still in the manuscript is moved, and so is removing one of two
  copies. That includes a scene break, or a short line that's typed again. Of equal paragraphs that
  are first seen in one save, only one is writing. If they differ at all, each is.
- Going back to an earlier version of a paragraph restores it, and the words that it loses are
  rework. Days that were recorded before that rule show a move, and no rework, if that version had a
  copy in the manuscript.
- A paragraph that's pasted and then edited is two changes: the pasted words are restored or moved,
  and the rest are revised or new. Joining it to another paragraph is such an edit, and a few words
  at each join count as written.
- Part of a paragraph is recognized in the same way, whether it was copied or an edit dropped it. It
  needs eight fingerprints, and over 1/32 of those on the smaller side. One side is the paragraph
  that it lands in, and the other is the paragraph that it came from, or all that one save dropped
  from that. So very repetitive prose has a few percent of its fresh words shown as moved.
- A passage that's pasted within its own paragraph is moved, if it's as long as one from elsewhere
  has to be. So is one that a save types twice into an existing paragraph. Deleting either is rework.
- A line of under eight fingerprints that's joined to a longer one counts as written. By itself,
  it's recognized if it's about all that was cut or dropped from its paragraph.
- If one save both moves and edits a paragraph, the rework goes to the chapter that it ends up in.
- When a chapter is reordered, the fewest paragraphs that explain it are moved. One that the chapter
  repeats is never reported as moving within it.
- If one save edits or pastes more than 16 paragraphs that are nearly all the same phrases, the rest
  may show as cut, moved or new.
- A deleted chapter isn't ranked. If it's written again under its name, it has its past work.
- A rename's paragraphs count as moved in the renamed chapter's work. What the save cuts from the
  chapter that it replaces is in the day's work, and in no chapter's. Renames from before they were
  followed stay as they were.
- What goes with a replaced chapter is no chapter's net rework, even if it was moved there that day.
  The others keep the rework that they had. A rename to the name of a deleted chapter replaces none.
- Every chapter's net losses are worked out as if none had been renamed. So on a day with a rename,
  the chapters' net work may not add up to the day's.
- A save that changes tens of thousands of paragraphs can get 413 although it's within the limits,
  if its chapters' names take over about 600 bytes. Nothing is recorded, and it has to be sent as
  smaller saves.
- A save's day goes by the hour that's set when it's recorded, even if its `saved_at` is from before
  that was set.
- A save's day is never earlier than the last save's, even if the writer has flown west or set a
  later hour. Days and weeks with no saves aren't listed.
- For an editor, a week ends as many hours after 12:00 UTC on Monday as the manuscript's present hour.
  They may work out the hour from that.
- Setting a later hour on a Monday can hide last week from an editor again, until it has ended by
  the new hour. Saves that join it meanwhile then show as late saves do.
- A day's net work is that of one save with every chapter, in order of name. So if a fresh paragraph
  ends the day in two chapters, it's new in the first and moved in the second.
- A writer's manuscripts are listed oldest first. An editor's are in no particular order.
- An editor may not learn from an id when a manuscript was started, so ids are random. One that was
  made before that rule keeps its id, which shows the time.
- An editor can't turn a manuscript down. Only its writer can take it out of their `/shared`.
- Anyone may sign up.
- An account whose name is an e-mail address can't be made an editor, since nothing confirms it.
- A writer may have 100 manuscripts, each with 50 editors, and a million rows of history in all: one
  for each save, each replaced paragraph, each day's work on a chapter and each name that a rename
  has given or taken. Net work doesn't count. Past that, the reply is 409 `over_quota`.
