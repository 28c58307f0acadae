// The calendar of weeks, which the center keeps and every carrier can read.
import error
import json { Json }
import time
import server/http { Created, Reply, Request, Response, SignedIn, Staff }
import server/verbs { Verbs }
import ./state { database, State, week_has_closed }
import ./week { Stage, Week, WeekId }

pub fn add_routes(edit router: http.Router<Text>) {
  router.read("GET /weeks", list)
  router.read("GET /weeks/:week", show)
  router.write("POST /weeks", open)
  router.write("PUT /weeks/:week/closing", move_deadline)
  router.write("DELETE /weeks/:week", cancel)
}

pub data WeekView is Json {
  id: WeekId,
  starts_at: Moment,
  ends_at: Moment,
  closes_at: Moment,
  stage: Stage,
}

fn view(id: WeekId, week: Week) -> WeekView {
  Week { starts_at, closes_at, stage, .. } = week
  WeekView { id, starts_at, ends_at: week.ends_at(), closes_at, stage }
}

pub data WeekList is Json { weeks: List<WeekView>, next: Text? }
data Wanted is http.Query { from: Text = "" }

fn list(_: SignedIn<Text>, request: Request, wanted: Wanted) -> WeekList {
  database.read(request, state => page_of(state, wanted.from))
}

// The latest week is first.
pub fn page_of(state: State, from: Str) -> WeekList {
  page = state.weeks.all().reversed().page(from, 50, (id, week) => view(id, week))
  WeekList { weeks: page.items, next: page.next }
}

fn show(_: SignedIn<Text>, week: WeekId) -> WeekView { one_of(database.state(), week) }

pub fn one_of(state: State, id: WeekId) -> WeekView { view(id, error.found(state.weeks.get(id))) }

data NewWeek is Json { starts_at: Moment, closes_at: Moment }

fn open(center: Staff<Text>, request: Request, new: NewWeek) -> Response {
  week = Week { starts_at: new.starts_at, closes_at: new.closes_at }
  database.write(request, center, (state, tx) => {
    error.check(tx.now < week.closes_at, "closes_at must be in the future")
    error.check(week.closes_at <= week.starts_at, "closes_at can't be after starts_at")
    error.check(week.starts_at.round_down(1m) == week.starts_at, "starts_at must be a whole minute")
    error.check(week.ends_at().ms() <= time.max_millis, "the week must end before the year 10000")

    // Each week is checked by itself, so work in two that overlapped could clash unseen.
    if state.weeks.all().values().any(other => other.overlaps(week)) {
      fail error.conflict("it overlaps another week", code: "overlap")
    }

    id = time.date(week.starts_at)
    state.weeks.insert(id, week)
    Created(view(id, week)).respond()
  })
}

data NewClosing is Json { closes_at: Moment }

fn move_deadline(
  center: Staff<Text>,
  request: Request,
  week: WeekId,
  body: http.Later<NewClosing>,
) -> Response {
  new = body.read() catch refusal {
    // A body that's empty, or isn't an object, has no time either.
    if refusal.status != 400 or not error.field_of(refusal).is_empty() { fail refusal }
    fail error.with_field(error.bad_request("is needed"), "closes_at")
  }

  database.write(request, center, (state, tx) => {
    set_closing_time(edit state, tx.now, week, new.closes_at)
    http.json_of(200, one_of(state, week))
  })
}

// The step that closes a week finds it by an index on this time, so it needn't be told.
fn set_closing_time(edit state: State, now: Moment, id: WeekId, closes_at: Moment) {
  // A good time is never refused for a week that takes plans, and it's stored as it was sent.
  claim succeeds
    == (old state.weeks.row(id) is some(was)
      and was.is_open(now)
      and now < closes_at <= was.starts_at
      and (closes_at <= was.closes_at or every carrier: Text {
        if state.plans.row((id, carrier)) is not none { state.carriers.row(carrier) is not none }
      }))

  claim if succeeds {
    old state.weeks.row(id) is some(was) and state.weeks.row(id) == Week { ..was, closes_at }
  } else {
    identical(state, old state)
  }

  // Nobody loses a plan or a decision, and no other week is touched.
  claim identical(state, State { ..old state, weeks: state.weeks })
  claim state.weeks.differs_only_at(old state.weeks, id)

  // Plans that were final stay final, and no carrier is shut out on the spot.
  claim state.weeks.row(id)?.is_open(now) == old state.weeks.row(id)?.is_open(now)

  week = error.found(state.weeks.get(id))
  if closes_at <= now or closes_at > week.starts_at {
    refusal = error.bad_request("must be in the future, and no later than the week's start")
    fail error.with_field(refusal, "closes_at")
  }

  _ = state.open_week(id, now)
  if closes_at > week.closes_at and state.has_abandoned_plan(id) {
    fail error.conflict("a week with a removed carrier's plan can't be put off", code: "closing")
  }

  state.weeks.put(id, Week { ..week, closes_at })
}

// This is for a week that was opened by mistake, or that closed before anyone had sealed.
fn cancel(center: Staff<Text>, request: Request, week: WeekId) -> Response {
  database.write(request, center, (state, tx) => {
    remove_week(edit state, tx.now, week)
    http.empty(204)
  })
}

fn remove_week(edit state: State, now: Moment, id: WeekId) {
  // Nothing but a plan can keep the center from having those days back.
  claim succeeds
    == (old state.weeks.row(id) is not none
      and every carrier: Text { state.plans.row((id, carrier)) is none })

  // Nothing is left that a week which is opened in its place would take for its own.
  claim if succeeds {
    state.weeks.row(id) is none and state.closings.row(id) is none
  } else {
    identical(state, old state)
  }

  // Nobody loses a plan or a decision, and no other week is touched.
  claim identical(state, State { ..old state, weeks: state.weeks, closings: state.closings })
  claim state.weeks.differs_only_at(old state.weeks, id)
  claim state.closings.differs_only_at(old state.closings, id)

  week = state.weeks.get(id) else fail error.not_found()
  if state.plans.count_under(id) > 0 {
    // An open week's plans may yet be withdrawn, but a closed week's are kept for good.
    if not week.is_open(now) { fail week_has_closed() }
    fail error.conflict("plans have been sealed for it", code: "has_plans")
  }

  state.weeks.remove(id)
  state.closings.remove(id)
}
