# Honest Manuscript Word Counts

A day of hard revision can look like nothing on a word counter. This HTTP service takes each of a
novelist's saves as word counts and fingerprints, never as prose, and says which paragraphs are
new, revised, moved, cut or restored. The writer sees each day's work and the most reworked
chapters. Their editor sees weekly totals.

## Running it

    stet build
    tmp/main

It listens on `HOST` and `PORT` (127.0.0.1:8080), and keeps its data in the folder `DATA` (data/).
In another terminal, with curl and python3:

    field() { python3 -c "import json, sys; print(json.load(sys.stdin)['$1'])"; }
    api=127.0.0.1:8080
    token=$(curl -s $api/join --json '{"name": "ann", "password": "a long password"}' | field token)
    auth="Authorization: Bearer $token"
    book=$(curl -s $api/manuscripts -H "$auth" --json '{"title": "Tides"}' | field id)

    curl $api/manuscripts/$book/saves -H "$auth" --json '{"saved_at": "2027-01-04T09:00:00-05:00",
      "chapters": [{"name": "one", "paragraphs": [{"words": 8, "fingerprints": ["a", "b", "c", "d"]}]}]}'
    curl $api/manuscripts/$book/saves -H "$auth" --json '{"saved_at": "2027-01-05T09:00:00-05:00",
      "chapters": [{"name": "one", "paragraphs": [{"words": 8, "fingerprints": ["a", "b", "c", "e"]}]}]}'
    curl $api/manuscripts/$book/days -H "$auth"

The first day shows 8 new words. The second has the same length, with 2 words gained and 2 lost in
revision.

## Routes

| Route | Who | What it does |
|-|-|-|
| `POST /join`, `POST /login` | anyone | Takes `name` and `password`, and gives a bearer `token` |
| `POST /logout`, `DELETE /me` | any account | Ends the session, or deletes the account and its manuscripts |
| `POST /manuscripts`, `GET /manuscripts` | any account | Starts one with a `title`, or lists your own |
| `DELETE /manuscripts/:id` | writer | Deletes it, with its history |
| `POST /manuscripts/:id/saves` | writer | Records a save, and lists its `changes` |
| `GET /manuscripts/:id/days` | writer | Each day's work |
| `GET /manuscripts/:id/chapters` | writer | The chapters, most `reworked` first |
| `PUT`, `DELETE /manuscripts/:id/editors/:name` | writer | Adds or removes an editor, by their account's name |
| `GET /manuscripts/:id/editors` | writer | Lists them |
| `GET /shared` | any account | What you're an editor of. Pass a reply's `next` as `?from=` for more |
| `GET /manuscripts/:id/weeks` | writer, editor | Each week's totals. Its `date` is its Monday |

Days and chapters take `?from=2027-01-04&to=2027-01-10`, where both dates are included and optional.
`GET /healthz` says that the server is up.

A save, a day or a week has the words `gained` and `lost`, and the manuscript's `length` at its end.
Its `work` gives, for each kind of change, how many `paragraphs` there were, their size in `words`,
and the words that they `gained` and `lost`. A chapter's `reworked` is the words that it lost to
revision or cuts.

## Posting saves

- A save has the whole of each chapter that it names, and leaves the others alone. To delete a
  chapter, send it with no paragraphs. Send chapters that changed together in one save, so that a
  move between them is seen as one.
- `saved_at` is the writer's local time, with its offset, and decides the day. Give it fractions of
  a second. A save with the same time and chapters as an earlier one is a repeat, and gets 200 with
  `is_repeat` in place of 201.
- Post saves in order. One that's older than the latest gets 409 `out_of_order`, and one that's over
  five minutes ahead of the server's clock gets 400 `future`.
- A paragraph has at least one word and one fingerprint, which is 1 to 16 hex digits. Any scheme
  works if it stays the same. This one fingerprints each run of three words. **Use a secret key
  that stays on the writer's machine,** or anyone who has the data could recover the prose by
  guessing phrases.

      import hmac

      def describe(paragraph: str, key: bytes) -> dict:
          words = paragraph.split()
          phrases = [" ".join(words[at:at + 3]) for at in range(max(len(words) - 2, 1))]
          prints = [hmac.digest(key, phrase.encode(), "sha256")[:8].hex() for phrase in phrases]
          return {"words": len(words), "fingerprints": prints}

A manuscript may have 1,000 chapters, 50,000 paragraphs and a million fingerprints. Other writes
wait while a save is compared. That takes a few milliseconds for an ordinary save to a novel, and
about a second, with 400 MB of memory, to replace the whole of the largest manuscript.

## What's proved, and what's tested

Proved, taking the store's tables to work as their authors say:
- A save's words gained minus its words lost equals the change in the stored chapters' words, and
  that's what is added to the days. The weeks' gains minus losses add up to the days'.
- A paragraph that the manuscript has, or ever had, is never counted as new or revised, wherever it
  turns up unchanged. Applying a save forgets none of them.
- Once a save is recorded, recording it again succeeds and changes nothing, whatever was saved in
  between.
- Only a manuscript's writer passes the check that its writer's routes make, and only the writer
  or a current editor gets its weekly totals.

The first two rely on a check in every save, that the paragraphs which it paired as unchanged really
are the same.

Checked on every change to the data, which is refused otherwise: the words add up, and only a
manuscript's writer changes it, apart from an editor's leaving and the erasing of a deleted one.

Only tested:
- That equal paragraphs and equal saves, and no others, get equal digests. The proofs go by those.
- That fresh prose is counted as new, and the matching of edited paragraphs, which is an estimate.
- Which day, week and chapter the work goes to, the ranking of chapters, and the replies' JSON.
- That each route makes the right check, and that a deleted manuscript's rows are erased.
- That an acknowledged save survives crashes, power cuts and a full disk, and that simultaneous
  repeats count once.
