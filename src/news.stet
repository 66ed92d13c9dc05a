// Works out who should hear about a change, and what to tell them.
import ./account
import ./choices
import ./households
import ./state { Job, Quote, State, Subject }
import ./update_kinds { UpdateKind }
import ./visit { Visit, YesOrNo }

pub data News { user_id: Text, text: Text, subject: Subject, kind: UpdateKind = :other }

pub fn of_quote(
  db: State,
  now: Moment,
  job_id: Str,
  job: Job,
  helper_id: Str,
  quote: Quote,
  kind: UpdateKind,
) -> List<News> {
  var text = "{account.name_of(db, helper_id)} sent a quote for “{job.details.title}”."
  if choices.for_quote(db, now, job_id, job, helper_id, quote).any(it => it.way is not :starting) {
    text.add(" It fits a visit that's already coming to your street.")
  }

  to_household(db, job.household_id, text, :job(job_id), kind)
}

// Call this once the visit and its jobs are saved. `was` is the visit before one job came or went.
pub fn of_visit(db: State, now: Moment, id: Str, was: Visit, visit: Visit) -> List<News> {
  for_helper(id, was, visit)
    + for_sharers(db, id, was, visit)
    + of_times(db, id, was, visit)
    + for_jobs_that_fit(db, now, id, was, visit)
}

// Tells the households that were already on the visit, and that the helper will now reach earlier
// or later.
pub fn of_times(db: State, id: Str, was: Visit, visit: Visit) -> List<News> {
  var news = List<News>()
  text = "{account.name_of(db, visit.helper_id)} now expects to reach you at a different time. See the visit for when."
  for place, stop in visit.stops {
    old_place = was.place_of(stop.household_id) else continue
    if visit.expected_at(place) != was.expected_at(old_place) {
      news.append(to_household(db, stop.household_id, text, :visit(id), :time))
    }
  }

  news
}

pub fn of_calling_off(db: State, id: Str, was: Visit) -> List<News> {
  text = "{account.name_of(db, was.helper_id)}'s visit is off. You owe nothing, and your jobs are open again."
  to_all_on(db, id, was, text, :called_off)
}

pub fn of_no_show(db: State, id: Str, was: Visit) -> List<News> {
  why = "visit is off, because every household marked its jobs not done."
  text = "{account.name_of(db, was.helper_id)}'s {why} You owe nothing for it."
  to_all_on(db, id, was, text, :called_off)
    + [to_helper(id, was, "Your {why} Nobody owes you anything for it.")]
}

// Tells the other side how the job at this place and position was marked.
pub fn of_outcome(db: State, id: Str, visit: Visit, place: Size, position: Size) -> List<News> {
  stop = visit.stops[place]
  booking = stop.bookings[position]
  said = "marked “{booking.title}” {if booking.outcome is :done { "done" } else { "not done" }}."
  if booking.is_marked_by_household {
    [to_helper(id, visit, "{households.name_of(db, stop.household_id)} {said}")]
  } else {
    to_household(db, stop.household_id, "{account.name_of(db, visit.helper_id)} {said}", :visit(id))
  }
}

pub fn of_proposing(db: State, id: Str, visit: Visit) -> List<News> {
  text = "{account.name_of(db, visit.helper_id)} proposes moving your visit to a new time. Please say yes or no."
  to_all_on(db, id, visit, text, :proposal)
}

pub fn of_withdrawing(db: State, id: Str, visit: Visit) -> List<News> {
  text = "{account.name_of(db, visit.helper_id)} has withdrawn the proposed time, so your visit stays as it is."
  to_all_on(db, id, visit, text, :proposal)
}

pub fn of_reply(db: State, id: Str, visit: Visit, household_id: Str, reply: YesOrNo) -> List<News> {
  text = "{households.name_of(db, household_id)} said {reply.name} to the new time."
  [to_helper(id, visit, text, :reply(household_id))]
}

// Call this once the visit and its jobs are saved.
pub fn of_moving(db: State, now: Moment, id: Str, was: Visit, visit: Visit) -> List<News> {
  moved = "{account.name_of(db, visit.helper_id)}'s visit has moved to the new time"
  without = "{moved} without you. You owe nothing, and your jobs are open again."
  left_behind = was.staying_behind()
    .flat_map(stop => to_household(db, stop.household_id, without, :visit(id), :left_behind))
  fitting = for_jobs_that_fit(db, now, id, was, visit)
    .filter(news => not left_behind.any(told => told.user_id == news.user_id))
  to_all_on(db, id, visit, "{moved}, and your jobs with it.", :moved)
    + left_behind
    + [to_helper(id, visit, "Your visit has moved to the new time.")]
    + for_sharers(db, id, was, visit)
    + fitting
}

fn for_helper(id: Str, was: Visit, visit: Visit) -> List<News> {
  added = titles_only_in(visit, was).map(title => "“{title}” is booked with you.")
  removed = titles_only_in(was, visit).map(
    title => "“{title}” was taken off your visit{if visit.stops.is_empty() { ", so the visit is off" } else { "" }}."
  )
  (added + removed).map(text => to_helper(id, visit, text))
}

fn titles_only_in(visit: Visit, other: Visit) -> List<Text> {
  visit.bookings().filter(it => other.find_job(it.job_id) is none).map(it => Text(it.title))
}

fn for_sharers(db: State, id: Str, was: Visit, visit: Visit) -> List<News> {
  var news = List<News>()
  if visit.stops.size == was.stops.size { return news }

  verb = if visit.stops.size > was.stops.size { "joined" } else { "left" }
  (helper, shares) = (account.name_of(db, visit.helper_id), visit.shares())
  for place, stop in visit.stops {
    if was.place_of(stop.household_id) is none { continue }
    text = "A neighbor {verb} {helper}'s visit. Your share of the fee is now ${shares[place]}."
    news.append(to_household(db, stop.household_id, text, :visit(id), :share))
  }

  news
}

// A job starts to fit when the visit is created, or when another job makes room for it.
fn for_jobs_that_fit(db: State, now: Moment, id: Str, was: Visit, visit: Visit) -> List<News> {
  var news = List<News>()
  helper = account.name_of(db, visit.helper_id)
  for (job, choice) in choices.for_visit(db, now, visit) {
    if was.has_room(now, choice.deal.minutes) or was.find_job(choice.deal.job_id) is not none {
      continue
    }

    text = "{helper} is coming to your street, and has time for “{job.details.title}”."
    news.append(to_household(db, job.household_id, text, :visit(id)))
  }

  news
}

fn to_helper(id: Str, visit: Visit, text: Str, kind: UpdateKind = :other) -> News {
  News { user_id: visit.helper_id, text, subject: :visit(id), kind }
}

fn to_all_on(db: State, id: Str, visit: Visit, text: Str, kind: UpdateKind) -> List<News> {
  visit.stops.flat_map(stop => to_household(db, stop.household_id, text, :visit(id), kind))
}

fn to_household(
  db: State,
  household_id: Str,
  text: Str,
  subject: Subject,
  kind: UpdateKind = :other,
) -> List<News> {
  db.residents_of(household_id).map(user_id => News { user_id, text, subject, kind })
}
