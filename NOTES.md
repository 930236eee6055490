# Notes

## Open questions
- **Is an existing draft new writing?** The spec has no import, so a manuscript starts empty and
  its first save is all new. To keep a draft out of today's work, give that save an earlier time.
- **What is a move that takes two saves?** A save can't know what the next will bring. If the
  paragraph leaves first, it's cut and then restored. If it arrives first, both halves are moves.
  Neither is new writing.
- **May an editor see the week in progress?** They do, so one who asks every day can work out
  each day's totals.

## Rules that must always hold
1. Moving a paragraph, within a chapter or to another, never counts as new writing.
2. Restoring a cut paragraph unchanged never counts as new writing.
3. Words gained minus words lost equals the change in my manuscript's length, for every save, day
   and week.
4. A save that's posted twice changes nothing, however late the repeat comes.
5. A save that was acknowledged is never lost.
6. Only I can change my manuscript or see its days and chapters. The editors I choose see weekly
   totals, and nobody else sees anything.
