# Honest Manuscript Word Counts

A day of hard revision can look like nothing on a word counter. This HTTP service tells a novelist
what they really did. Their text editor posts each save as word counts and fingerprints of short
phrases, so the prose stays private, and the service says which paragraphs are new, revised, moved,
cut or restored. The writer sees each day's work and the most reworked chapters. Their editor sees
the totals of each week that has ended.

It's for people who trust one another, since anyone who can reach it may sign up. Its figures are
estimates, and [Limits](#limits) says where they go wrong. Its main rules, such as that moving a
paragraph is never new writing, are [proved](#whats-proved-and-whats-tested).

## First steps

Build the server, and start it:

    stet build
    tmp/main

It listens on `HOST` and `PORT` (127.0.0.1:8080), and keeps its data in the folder `DATA` (data/).

This program stands in for a text editor. It signs up, writes three paragraphs on Monday, and on
Tuesday changes one word and moves a paragraph to another chapter. Save it as example.py, and run
`python3 example.py` in another terminal.

```python
import hmac, json, os, urllib.request

server = "http://127.0.0.1:" + os.environ.get("PORT", "8080")
key = os.urandom(32)  # A real editor makes this once, and keeps it on the writer's machine.
headers = {"Content-Type": "application/json"}

def call(path, body=None):
    data = json.dumps(body).encode() if body else None
    return json.load(urllib.request.urlopen(urllib.request.Request(server + path, data, headers)))

def describe(paragraph):
    """Gives a paragraph's word count, and a fingerprint for each run of three words."""
    words = paragraph.split()
    phrases = [" ".join(words[at:at + 3]) for at in range(max(len(words) - 2, 1))]
    prints = [hmac.digest(key, phrase.encode(), "sha256")[:8].hex() for phrase in phrases]
    return {"words": len(words), "fingerprints": prints}

def save(saved_at, **chapters):
    call(book + "/saves", {"saved_at": saved_at, "chapters": [
        {"name": name, "paragraphs": [describe(paragraph) for paragraph in paragraphs]}
        for name, paragraphs in chapters.items()]})

account = call("/join", {"name": "ann-" + os.urandom(4).hex(), "password": "a long password"})
headers["Authorization"] = "Bearer " + account["token"]
book = "/manuscripts/" + call("/manuscripts", {"title": "Tides"})["id"]

storm = "The storm came in from the west at dusk and by midnight every boat had broken loose."
letter = "She read his letter twice, folded it small and hid it behind the kitchen clock."
dawn = "At dawn nobody spoke of what they had seen on the rocks."

save("2026-12-21T09:00:00-05:00", one=[storm, letter], two=[dawn])
save("2026-12-22T09:00:00-05:00", one=[storm.replace("dusk", "noon")], two=[dawn, letter])

for day in call(book + "/days")["days"]:
    print(day["date"], "ends at", day["length"], "words")
    for kind, work in day["work"].items():
        if work["paragraphs"]:
            print(f"  {work['paragraphs']} {kind}: gained {work['gained']}, lost {work['lost']}")

for chapter in call(book + "/chapters")["chapters"]:
    print("Chapter", chapter["name"], "has", chapter["reworked"], "words of rework")
```

It prints the days, and then the chapters, with the most reworked first:

```text
2026-12-21 ends at 44 words
  3 new: gained 44, lost 0
2026-12-22 ends at 44 words
  1 revised: gained 4, lost 4
  1 moved: gained 0, lost 0
Chapter one has 4 words of rework
Chapter two has 0 words of rework
```

Tuesday's length is the same as Monday's, but its revision shows, and its move isn't writing. One
changed word counts as a few, because it changes every phrase that it's in.

## Routes

| Route | Who | What it does |
|-|-|-|
| `POST /join`, `POST /login` | anyone | Takes `name` and `password`, and gives a bearer `token` |
| `POST /logout`, `DELETE /me` | any account | Ends the session, or deletes the account and its manuscripts |
| `POST /manuscripts`, `GET /manuscripts` | any account | Starts one with a `title`, or lists your own |
| `DELETE /manuscripts/:id` | writer | Deletes it, with its history |
| `POST /manuscripts/:id/saves` | writer | Records a save, and lists its `changes` |
| `PUT`, `GET /manuscripts/:id/day-start` | writer | Sets or gives the `hour` at which its days start |
| `GET /manuscripts/:id/days` | writer | Each day's work |
| `GET /manuscripts/:id/chapters` | writer | The chapters, most `reworked` first |
| `PUT`, `DELETE /manuscripts/:id/editors/:name` | writer | Adds or removes an editor, by their account's name |
| `GET /manuscripts/:id/editors` | writer | Lists them |
| `GET /shared` | any account | What you're an editor of. Pass a reply's `next` as `?from=` for more |
| `GET /manuscripts/:id/weeks` | writer, editor | Each week's totals. Its `date` is its Monday |

Send the token as `Authorization: Bearer TOKEN`. `GET /healthz` needs none, and says that the server
is up.

## Posting saves

- A save has the whole of each chapter that it names, and leaves the others alone. To delete a
  chapter, send it with no paragraphs. Send chapters that changed together in one save, so that a
  move between them is seen as one.
- **Send a rename in one save, without edits to that chapter.** A save renames A to B if it changes
  both, and leaves B with exactly the paragraphs that A had, in order. If several chapters fit
  either side, none of them is renamed. One save may rename many chapters, or swap two. B then has
  all of A's past work, and none from the chapter that had its name. A new A starts afresh.
- `saved_at` is the writer's local time, with its offset, and decides the day. Give it fractions of
  a second. A save with the same time and chapters as an earlier one is a repeat, and gets 200 with
  `is_repeat` in place of 201.
- An existing draft's first save is new writing, apart from repeats. To keep it out of today's work,
  give that save an earlier time.
- Post saves in order. One that's older than the latest gets 409 `out_of_order`, and one that's over
  five minutes ahead of the server's clock gets 400 `future`.
- A paragraph has at least one word and one fingerprint, which is 1 to 16 hex digits. Fingerprint
  each run of three words, as `describe` does above, and never change the scheme or its key. **Keep
  that key secret, on the writer's machine,** or anyone who has the data could recover the prose by
  guessing phrases.

## Reading the reports

A save, a day or a week has the words `gained` and `lost`, and the manuscript's `length` at its end.
Its `work` gives, for each kind of change, how many `paragraphs` there were, their size in `words`,
and the words that they `gained` and `lost`. A chapter's `reworked` is the words that it lost to
revision, cuts or going back to an earlier version, which is the `lost` of every kind but `moved`.

Days and chapters take `?from=2027-01-04&to=2027-01-10`, where both dates are included and optional.
Days, weeks and chapters take `?view=saves`, which is the default, or `?view=net`. Any other view
gets 400.

An editor sees a week only once it has ended everywhere, which is at 12:00 UTC on the following
Monday by the server's clock, or later if the writer's day starts later. The writer sees the week in
progress too.

### The two views

**`saves` shows effort.** It adds up every save's receipt, so it counts false starts and second
thoughts, and its figures depend on how often you save.

**`net` shows what each day did to the book,** however often you saved. A day's net work is what it
would have had if, in place of all its saves, you had posted one with every chapter as you left it.

- A paragraph that you began that day is new at its final size. What you wrote and deleted that day,
  or did and undid, isn't counted. Text from any save of an earlier day is still recognized.
- The same days are listed, with the same `saves` and `length`. The latest shows its work so far,
  which may go down. Once a later day has a save, it never changes.
- A week is the sum of its days. An editor may ask for both views.
- A chapter's net work follows it through renames, which are still recognized save by save. A save
  that only renames leaves every remaining chapter's `reworked` as it was. What goes with a chapter
  that a rename replaces counts for the day, and for no chapter. So on a day with a rename, the
  chapters' net work may not add up to the day's.

## When your day starts

If you write past midnight, start your day later, so that an evening's work stays together. To start
it at four in the morning, `PUT` the body `{"hour": 4}` to `/manuscripts/:id/day-start`.

The hour is a whole number from 0 to 8, and anything else gets 400. Each manuscript has its own,
which is 0 until you set it. `GET` on the same path gives it.

- A save whose local time is before that hour counts toward the date before, in every report and for
  `from` and `to`. One that's exactly on the hour starts the new day. So the small hours of Monday
  belong to Sunday, and to Sunday's week.
- A new hour applies to the saves that are recorded after you set it, whatever their `saved_at`, and
  moves no earlier one.
- Your week ends that much later too, so with the hour at 4, an editor sees it from 16:00 UTC on
  Monday.

## Upgrading

Back up the data folder first, since a release may refuse data that a later one has written. An
upgrade doesn't count recorded saves again, so only the latest day's net work can change, and a
rename from before they were followed stays a deletion and a new chapter.

- A day that had a save before there was a net view keeps its save-by-save work in all three reports.
  In the net view of days, `is_net` is false for those, and true for the others.
- A manuscript from before ids were random keeps its id, which shows when it was started.

## Limits

The service sees fingerprints and never prose, so much of what it reports is an estimate. These are
the known ways in which it can mislead you, or refuse you.

### The choice of fingerprints

- Use phrases of three words. In real prose, 1% of fresh words showed as moved with three-word
  phrases, 20% with two-word phrases, and 73% with single words. Fingerprints of only four hex
  digits raised the 1% to 5%.
- With longer phrases, joining three or more paragraphs that share some can count a word or two for
  each join. A scheme that picks phrases unevenly can make some fresh words look like repeats.

### Revisions and cuts

- A hard revision's kept words can show as moved. If you condense five paragraphs into one, keeping
  a fifth of each, the five are cut and the words that you kept are moved.
- A dense revision is new writing. Changing every third word leaves no phrase as it was, so the
  paragraph is cut and a new one is written.
- Words that are deleted down to a paragraph that has a copy aren't rework. They're lost as moved.
- If one save edits or pastes more than 16 paragraphs that are nearly all the same phrases, the rest
  may show as cut, moved or new.
- If you cut a paragraph and keep a quarter or more of it in another chapter, that chapter gets the
  rework.

### Moved, copied and restored words

- Short pieces of old text count as written. That includes a cut paragraph that comes back as lines
  of under ten words, and a passage that you deleted a few words at a save and then pasted.
- Restored and copied words that land in one paragraph all get one kind, which is that of the
  larger piece.
- In the net view, an edited copy of that day's writing is new again.
- Moving a paragraph over a scene break shows no work, if the chapter has two such breaks.
- A paragraph that comes back unchanged is recognized for good, but one that comes back edited may
  have been forgotten. A manuscript remembers about the last 200,000 fingerprints that were cut,
  even if the cut was undone. It remembers as many again from the passages that edits dropped, out
  of the last 5,000 saves that dropped any.

### Paragraphs that repeat themselves

Fingerprints don't say how often a phrase occurs in a paragraph. So words that no fingerprint of
their own accounts for are taken to repeat others in the paragraph.

- A repeat can't be told from a paste. Either is moved if it's worth eight fingerprints, and over
  1/32 of the paragraph, and anything shorter is written. So very repetitive prose has a few percent
  of its fresh words shown as moved, and as many of those that are cut in the same save.
- Fresh words beside a paste go by the paragraph's earlier words per fingerprint. If it was short, or
  already repeated itself, they're overcounted by that share, at the paste's expense.
- If a save moves a passage out of a paragraph, any repeat that it deletes there is moved too.
- If one save makes several joins or splits, a paragraph with no phrases of its own may be matched to
  the wrong one, and up to its words are then gained and lost.

### Backups and renames

- A backup chapter can hide rework. While it has a copy of a paragraph, rewriting all of the original
  isn't rework, and in the net view a partial rewrite may not be either. Keep backups outside the
  manuscript.
- A backup can also take a chapter's history, since a save that copies a chapter and edits the
  original looks like a rename. So does one that fills in a chapter that only said "TODO", and begins
  another with "TODO".
- A chapter that's renamed and edited in the same save loses its history.
- Undoing a rename doesn't bring back the history of the chapter that it replaced.

### Times, and what an editor can work out

- If `saved_at` has no fraction of a second, an undo within the same second is dropped as a repeat.
- A wrong offset can't be put right. If it dates a save too late, later saves count toward that date
  too, until it has passed.
- A save that's posted late changes a finished week, so an editor who has already looked can single
  it out. An offset west of -12:00 is accepted, and can put a save in a week that they already see.
- An editor can work out your hour from when a week appears. If you set a later one on a Monday, last
  week can be hidden from them again until it has ended by the new hour. They can then single out the
  saves that joined it meanwhile.
- An editor who compares the two views can tell how much was undone on the day that it was done.

### Size, time and memory

- A manuscript may have 1,000 chapters, 50,000 paragraphs and a million fingerprints. A save that
  goes past that gets 413 `too_large`.
- A save that changes tens of thousands of paragraphs can get 413 within those limits, if its
  chapters' names take over about 600 bytes. Nothing is recorded, so send it as smaller saves.
- A writer may have 100 manuscripts, each with 50 editors, and a million rows of history in all.
  Past any of those, the reply is 409 `over_quota`. A full history stops saves to all of their
  manuscripts, until they delete one.
- Other writes wait while a save is compared. That takes a few milliseconds for an ordinary save to a
  novel, and a second or two, with 500 MB of memory, to replace the whole of the largest manuscript.
- The latest day is compared as a whole for each net report that includes it, by the next day's first
  save, and by a save that renames one chapter over another. For a novel of 120,000 words, that takes
  10 to 50 ms. For the largest manuscript it takes a second or two, and up to 15 seconds and 3 GB if
  every paragraph changed and they share many phrases.
- So a save or a report may use a minute and 4 GB. Nothing limits what a day may change, and on a
  server with less memory, a day that's too big to compare stops its manuscript. Its net reports
  fail, and saves on later days get 507.
- All data is kept in memory. One account's manuscripts can take 1.3 GB before any history, and what's
  kept for the net view can double that. So a few accounts could fill the server, and then everyone's
  saves are refused.

## What's proved, and what's tested

What's proved holds for every input, and what's only tested has been tried on examples and on
generated histories. To check it all, run `stet prove --thorough`, and then
`stet test --thorough --scripts`.

The numbers are those of the rules in NOTES.md. The proofs take the store's tables to work as their
authors say, and are about calls that don't panic. The first three lists are about a save's reply,
called its receipt, and the `saves` view. The net view has its own list, and the rest cover both.

**Moves and restores (1, 2)**
- Proved: a paragraph that the manuscript has, or ever had, is never counted as new or revised,
  wherever it turns up unchanged. A save adds no more new and revised words to its receipt, its day
  or its week than there are in its paragraphs that the manuscript never had. If it has several
  copies of one of those, at most one counts. No route or job forgets a paragraph, unless the
  manuscript has been deleted.
- Only tested: that fresh prose is counted as new, and the matching of edited paragraphs, which is
  an estimate. That includes one that's edited, or joined to another, as it's moved or restored,
  and any part of a paragraph that's moved. Whether a change that isn't writing is called moved, cut
  or restored is only tested too, and so is all that's said of joins, splits and repeated passages.

**Gains and losses (3)**
- Proved: a save stores each chapter that it names as it was sent, and leaves the others alone.
- Proved: words gained minus words lost equals the change in `length`, for every save, day and week.
  The first day starts from 0, and the last ends at the length of the stored chapters. A save touches
  no other manuscript.
- Proved: each number in a receipt's `work` is added to the same number for the save's day. A week
  has the totals of just its own days.
- Only tested: that gains and losses aren't both too high or too low by the same amount, reading the
  time and offset in `saved_at`, and the `from` and `to` filter.

**Chapters and renames (8)**
- Proved: a save renames just the chapters that fit the rule in "Posting saves". A renamed chapter
  keeps all of its past work, on the same dates, and has lost no more words than before. A new
  chapter under its old name starts from nothing, and every other keeps what it had.
- Proved: each of a receipt's changes is added to the work of the chapter that it's in, and to no
  other. The exception is what a save takes out under a name that it renames from or to, which may
  count for no chapter.
- Only tested: which of those losses count for a new chapter under the old name, and finding work
  that was stored before renames were followed.

**Net work (9, 10, and the rules above in that view)**
- Proved: a day's first save keeps a copy of the chapters as it found them. The day's further saves
  change neither that copy nor what's remembered from earlier days.
- Proved: a paragraph that the day began with is never new or revised in its net changes, if it turns
  up unchanged. Nor is one that's recorded as taken out on an earlier day. That it's recorded under
  the right day is only tested.
- Proved: a save changes no other day's net totals, and no route or job changes a past day's stored
  totals, unless the manuscript has been deleted. Both views list the same days, with the same
  `saves` and `length`, and a week has the totals of just its own days.
- Checked on every report of days or weeks: a day's net gains minus its net losses equal the change
  in length.
- Only tested: that a day's net work equals that of one save in place of all of them, and so doesn't
  depend on how often you save. So is which days keep their save-by-save work.
- Only tested: each chapter's share of a day's net work, with or without renames, and that it stays
  the same when the next day begins. So is that no rename changes a chapter's net rework, or gives
  it that of one that it replaces.

**When a day starts (6, 11)**
- Proved: a save counts toward its local date, or the one before if its local time is before the
  manuscript's hour, unless a later day has begun. These proofs cover times from 1970 to 9998.
- Proved: setting the hour changes no recorded save, no day's or chapter's work in either view, and
  no other manuscript. No route or job lowers a day's count of saves, unless the manuscript has been
  deleted. Only the writer can change the hour.
- Proved: whatever the hour, an editor can't yet see a save's week at the time in its `saved_at`, if
  its offset is no further west than -12:00, the last time zone.
- Only tested: that a bad hour gets 400, and that `GET` gives the one that was set.

**Repeats and lost saves (4, 5)**
- Proved: once a save is recorded, recording it again succeeds and changes nothing. No route or job
  forgets that it was recorded, unless the manuscript has been deleted.
- Only tested: that a valid new save is accepted, that an acknowledged one survives crashes, power
  cuts and a full disk, and that simultaneous repeats count once.

**Who may see and change what (6, 7)**
- Proved, for every route and job: only a manuscript's writer changes it, apart from taking off
  an editor who deletes their account, and erasing a deleted manuscript.
- Proved: the writer's routes let in the writer, and nobody else. The writer and those on the list of
  editors get the weekly totals, and nobody else does.
- Proved: a stranger learns nothing of a manuscript, not even that it exists, by asking for its days,
  weeks, chapters, editors or hour, by listing their own manuscripts, or by being refused a change.
  Those tell an editor only its title, and each week's totals once it has ended, though they can work
  out the hour from when that is. `/shared` lists nothing that you aren't an editor of.
- Proved: until its week has ended, a save changes none of those replies for anyone but the writer.
  From then on, an editor gets that week's full totals.
- Only tested: that adding or removing an editor, or deleting a manuscript, takes effect.
- Only tested: that nothing leaks through the replies to your own writes, the pages of `/shared`,
  accounts' names, or a route that's added later, and that an id doesn't show when it was made.
- Not checked: what timing gives away.

**Where all the proofs stop**
- They know a paragraph or a save by its hash. That equal ones, and no others, get equal hashes is
  only tested, and so is that hashes stay the same from one release to the next.
- They show that a new server's data is sound, and that every route and job keeps it so. Nothing
  rechecks the data that's already stored.
- They cover each chapter's stored work, but not the report of chapters. Its figures, `reworked` and
  order are only tested. So are the numbers and `from` on each of a receipt's `changes`.
- Reading and writing JSON is only tested. So are signing in, that each route passes on its own
  caller, its inputs and the time, and that a deleted manuscript's rows are erased.

**Checked at run time**
- Every save checks that the paragraphs which it paired as unchanged really are the same. The proofs
  of rules 1 to 3 rely on that.
- Every change to the data is refused unless its words add up, over all days and manuscripts
  together. It's also checked against the proved rules on who changes a manuscript, and on keeping
  the records of its saves, each day's count of them, cut paragraphs and past days' net work.
