# Notes

## Open questions
None.

## Rules that must always hold
1. Moving a paragraph or a passage, within a chapter or to another, never counts as new writing, in
   one save or in two. Moving a recognized passage in one save, or joining or splitting paragraphs,
   is neither writing nor rework, apart from short lines and a few words at each join.
2. Restoring a cut paragraph unchanged never counts as new writing.
3. Words gained minus words lost equals the change in my manuscript's length, for every save, day
   and week.
4. A save that's posted twice changes nothing, however late the repeat comes.
5. A save that was acknowledged is never lost.
6. Only I can change my manuscript or the hour at which its day starts, or see its days and chapters.
   The editors I choose see weekly totals, and nobody else sees anything.
7. Nothing that I save in a week changes what my editor sees before that week has ended.
8. Renaming a chapter never changes its rework, or gives it another's, even that of a chapter that it
   replaces. A rename that replaces no chapter changes no chapter's rework.
9. How often I save during a day never changes that day's net work.
10. Once a later day has a save, a day's net work never changes.
11. Changing the hour at which my day starts never moves a recorded save to another day.

Rules 1 to 8 hold in both views. In the net view, 1 and 2 are about text from earlier days.

## Other rules that a user would notice

### Counting
- **Fingerprints.** Two paragraphs are the same if they have the same word count and the same set of
  fingerprints. Each fingerprint stands for an equal share of its paragraph's words, so with
  three-word phrases, changing one word shows as about three lost and three gained. If only one
  version of a paragraph repeats a passage, the share is that of the other.
- **Revisions.** A paragraph is revised if at least a quarter of its words come from paragraphs that
  the same save removed, in any chapter, so splits and joins are revisions. One that grows to over
  four times its size is new, and one that keeps under a quarter of its words is cut. Words that are
  added are never rework.
- **Going back** to an earlier version of a paragraph restores it, and the words that it loses are
  rework.
- **Copies.** A copy of a paragraph that's still in the manuscript is moved, and so is removing one of
  two copies. That includes a scene break, or a short line that's typed again. Of equal paragraphs
  that are first seen in one save, only one is writing. If they differ at all, each is.
- **Pastes.** Text that's pasted and then edited, or joined to another paragraph, is two changes: the
  pasted words are restored or moved, and the rest, with a few at each join, are revised or new. A
  passage that's pasted within its own paragraph, or typed twice into an existing one, is moved too,
  and deleting it again is rework.
- **Recognized passages.** Part of a paragraph needs eight fingerprints, and over 1/32 of those on the
  smaller side. One side is the paragraph that it lands in, and the other is the paragraph that it
  came from, or all that one save dropped from that. A shorter line is recognized only by itself, and
  if it's about all that was cut or dropped from its paragraph.
- **Moves.** Words that one save takes out of a paragraph, and that are recognized in another, aren't
  rework, whether the rest is kept or cut. If they're under a quarter of both paragraphs, the first
  loses them as moved, and otherwise they're neither gained nor lost. If the save also edits a
  paragraph that it moves, the rework goes to the chapter that it ends up in. In two saves, removing
  the source is rework, and comes before a restore or after a move. The exception is a whole,
  unedited paragraph that arrives first, for which both halves are moves.
- **Reordering** a chapter moves the fewest paragraphs that explain it. One that the chapter repeats
  is never reported as moving within it.

### Chapters and days
- **A deleted chapter** isn't ranked. If it's written again under its name, it has its past work.
- **Renames.** A rename's paragraphs count as moved in the renamed chapter's work. Every chapter's net
  losses are worked out as if none had been renamed. What goes with a replaced chapter is in the day's
  work and in no chapter's, so what was moved into it that day is nobody's net rework. The other
  chapters keep the rework that they had. A rename to a deleted chapter's name replaces none.
- **A day's net work** takes its chapters in order of name. So if a fresh paragraph ends the day in
  two chapters, it's new in the first and moved in the second.
- **A save's day** is never earlier than the last save's, even if the writer has flown west or set a
  later hour. Days and weeks with no saves aren't listed.

### Accounts
- **Lists.** A writer's manuscripts are listed oldest first. An editor's are in no particular order.
- **Ids** are random, so that an editor can't tell when a manuscript was started.
- **Editors.** A writer may name any account as an editor, unless its name is an e-mail address, which
  nothing confirms. An editor can't turn a manuscript down.
- **A writer's history** has a row for each save, each replaced paragraph, each day's work on a
  chapter and each name that a rename has given or taken. Net work takes none of their quota.
