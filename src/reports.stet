// The routes that report on a manuscript.
import json { Json }
import time { Date }
import server/http { Request, SignedIn }
import server/verbs { Verbs }
import ./period { Period }
import ./state { database }
import ./tally { Tally }

pub fn add_routes(edit router: http.Router<Text>) {
  router.read("GET /manuscripts/:id/days", list_days)
  router.read("GET /manuscripts/:id/weeks", list_weeks)
  router.read("GET /manuscripts/:id/chapters", list_chapters)
}

// Both ends are included.
data Dates is http.Query { from: Date? = none, to: Date? = none }

fn Dates.has(self, date: Date) -> Bool { (@from else date) <= date <= (@to else date) }

data PeriodView { date: Date, saves: Int, length: Int, gained: Int, lost: Int, work: Tally }

fn view_period(date: Date, period: Period) -> PeriodView {
  Period { saves, length, tally } = period
  PeriodView { date, saves, length, gained: tally.gained(), lost: tally.lost(), work: tally }
}

data Days is Json { title: Text, days: List<PeriodView> }

fn list_days(caller: SignedIn<Text>, request: Request, id: Str, dates: Dates) -> Days {
  database.read(request, state => {
    writer = state.writer(caller, id)
    days = state.daily_work(writer).filter(((date, _)) => dates.has(date))
    Days { title: writer.title, days: days.map(((date, period)) => view_period(date, period)) }
  })
}

data Weeks is Json { title: Text, weeks: List<PeriodView> }

fn list_weeks(caller: SignedIn<Text>, request: Request, id: Str) -> Weeks {
  work = database.read(request, state => state.weekly_work(caller, id))
  Weeks { title: work.title, weeks: work.weeks.map(((monday, week)) => view_period(monday, week)) }
}

data ChapterView { name: Text, length: Int, reworked: Int, work: Tally }
data Chapters is Json { title: Text, chapters: List<ChapterView> }

// The most reworked come first, and ties go by name.
fn list_chapters(caller: SignedIn<Text>, request: Request, id: Str, dates: Dates) -> Chapters {
  database.read(request, state => {
    writer = state.writer(caller, id)
    chapters = state.chapter_work(writer, date => dates.has(date)).map(it => {
      ChapterView {
        name: it.name,
        length: it.length,
        reworked: it.tally.reworked(),
        work: it.tally,
      }
    })

    Chapters { title: writer.title, chapters: chapters.sorted_by(chapter => -chapter.reworked) }
  })
}
