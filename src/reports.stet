// The routes that report on a manuscript.
import json { Json }
import time { Date }
import server/http { Request, SignedIn }
import server/verbs { Verbs }
import ./dates { Dates }
import ./period { Period }
import ./state { ChapterWork, State, View, database, day_memory, day_time }
import ./tally { Tally }

pub fn add_routes(edit router: http.Router<Text>) {
  router.with(http.Options { cpu: day_time, memory: day_memory }, group => {
    group.read("GET /manuscripts/:id/days", list_days)
    group.read("GET /manuscripts/:id/weeks", list_weeks)
    group.read("GET /manuscripts/:id/chapters", list_chapters)
  })
}

data Choice is http.Query { view: View = :saves }

// Only a day in the net view has `is_net`.
pub data PeriodView {
  date: Date,
  saves: Int,
  length: Int,
  gained: Int,
  lost: Int,
  work: Tally,
  is_net: Bool? = none,
}

spec fn shows(views: [PeriodView], periods: [(Date, Period)]) -> Bool {
  views.size == periods.size and every at, (date, stored) in periods {
    views[at].date == date
      and views[at].saves == stored.saves
      and views[at].length == stored.length
      and views[at].work == stored.tally
      and views[at].gained == stored.tally.gained()
      and views[at].lost == stored.tally.lost()
  }
}

// Each one's gains less its losses take the last one's length to its own. The first starts from 0.
spec fn each_adds_up(views: [PeriodView]) -> Bool {
  every at, view in views {
    view.gained - view.lost == view.length - (views.get(at - 1)?.length else 0)
  }
}

fn view_period(date: Date, period: Period) -> PeriodView {
  Period { saves, length, tally } = period
  PeriodView { date, saves, length, gained: tally.gained(), lost: tally.lost(), work: tally }
}

fn view_net_day(date: Date, day: Period, net_work: Tally?) -> PeriodView {
  PeriodView { ..view_period(date, day.with_work(net_work)), is_net: net_work is not none }
}

pub data Days is Json { title: Text, days: List<PeriodView> }

fn list_days(
  caller: SignedIn<Text>,
  request: Request,
  id: Str,
  dates: Dates,
  choice: Choice,
) -> Days {
  database.read(request, state => days_reply(state, caller, id, dates, choice.view))
}

pub fn days_reply(state: State, caller: SignedIn<Text>, id: Str, dates: Dates, view: View) -> Days {
  // The net view lists the same days, with the same saves and length.
  spec listed = state.listed_days(id).filter(((date, _)) => dates.has(date))
  claim if succeeds { shows(result.days, state.in_view(id, listed, view)) }
  claim if succeeds and view is :net { state.finds_net_work(id, listed) }
  claim if succeeds {
    every day in result.days { day.is_net == state.net_label(id, day.date, view) }
  }

  claim if succeeds and state.is_balanced() and dates == Dates {} { each_adds_up(result.days) }

  writer = state.writer(caller, id)
  days = state.daily_work(writer).filter(((date, _)) => dates.has(date))
  prove if dates == Dates {} { days == state.listed_days(id) }

  shown = days.map(((date, day)) => match view {
    :saves => view_period(date, day)
    :net => view_net_day(date, day, state.net_work_on(writer, date))
  })

  Days { title: writer.title, days: shown }
}

pub data Weeks is Json { title: Text, weeks: List<PeriodView> }

fn list_weeks(caller: SignedIn<Text>, request: Request, id: Str, choice: Choice) -> Weeks {
  now = Clock.now()
  database.read(request, state => weeks_reply(state, caller, id, choice.view, now))
}

pub fn weeks_reply(
  state: State,
  caller: SignedIn<Text>,
  id: Str,
  view: View,
  now: Moment,
) -> Weeks {
  claim if succeeds {
    shows(result.weeks, state.weekly_work(caller, id, view, now).weeks)
  }

  claim if succeeds and state.is_balanced() { each_adds_up(result.weeks) }

  work = state.weekly_work(caller, id, view, now)
  Weeks { title: work.title, weeks: work.weeks.map(((monday, week)) => view_period(monday, week)) }
}

pub data ChapterView { name: Text, length: Int, reworked: Int, work: Tally }
pub data Chapters is Json { title: Text, chapters: List<ChapterView> }

fn list_chapters(
  caller: SignedIn<Text>,
  request: Request,
  id: Str,
  dates: Dates,
  choice: Choice,
) -> Chapters {
  database.read(request, state => chapters_reply(state, caller, id, dates, choice.view))
}

// The most reworked come first, and ties go by name.
pub fn chapters_reply(
  state: State,
  caller: SignedIn<Text>,
  id: Str,
  dates: Dates,
  view: View,
) -> Chapters {
  writer = state.writer(caller, id)
  Chapters { title: writer.title, chapters: rank(state.chapter_work_in(writer, dates, view)) }
}

fn rank(chapters: [ChapterWork]) -> List<ChapterView> {
  views = chapters.map(it => {
    ChapterView { name: it.name, length: it.length, reworked: it.tally.reworked(), work: it.tally }
  })

  views.sorted_by(chapter => -chapter.reworked)
}
