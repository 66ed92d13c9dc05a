// A visit as everyone on its street sees it. What each household's jobs cost is in bills.stet.
import server/backend { Now, User }
import ../share/money { Usd }
import ../share/terms { Terms }
import ./access
import ./account
import ./booking { Deal }
import ./choices { Choice }
import ./fitting
import ./households
import ./proposals { Move }
import ./state { State }
import ./streets { Place }
import ./visit { Stage, Visit, YesOrNo }

pub data Sharer {
  key household_id: Text,
  name: Text,
  is_us: Bool,
  jobs: List<Text>,
  minutes: Int,
  share: Usd,
  reply: YesOrNo?,  // to an open proposal, if the user may see it
}

// A job that would fit. Only its own household gets the choice, since that has the price in it.
pub data Candidate {
  key job_id: Text,
  title: Text,
  household: Text,
  minutes: Int,
  our_choice: Choice?,
}

pub data SharedVisit {
  key id: Text,
  helper: Text,
  is_mine: Bool,  // whether the user is its helper
  place: Place,
  terms: Terms,
  proposal: Terms?,
  stage: Stage,
  may_call_off: Bool,
  may_propose: Bool,
  may_set_order: Bool,
  possible_move: Move?,  // only for its helper, since it tells who has said yes
  minutes_left: Int,
  sharers: List<Sharer>,  // in the order that they joined
  round: List<Size>,      // their places in that list, in the order that the helper takes them
  next_share: Usd?,       // for one more household, if there's room
  could_join: List<Candidate>,
}

export query one(user: User, db: State, now: Now, id: Text) -> SharedVisit {
  claim if succeeds {
    db.visits.row(id) is some(saved) and is_true_to(db, user.id, now, saved, result)
  }

  shown(db, user, now, id, access.visible_visit(db, user.id, id))
}

export query schedule(user: User, db: State, now: Now) -> List<SharedVisit> {
  unsettled = access.own_visits(db, user.id).filter(((_, visit)) => not visit.is_settled())
  unsettled.map(((id, visit)) => shown(db, user, now, id, visit))
}

pub fn shown(db: State, user: User, now: Moment, id: Str, visit: Visit) -> SharedVisit {
  claim result.id == id and is_true_to(db, user.id, now, visit, result)

  SharedVisit {
    id,
    helper: account.name_of(db, visit.helper_id),
    is_mine: visit.helper_id == user.id,
    place: streets.place_of(db, visit.street_id),
    terms: visit.terms,
    proposal: visit.proposal(now),
    stage: visit.stage(now),
    may_call_off: visit.helper_id == user.id and visit.can_be_called_off(),
    may_propose: visit.helper_id == user.id and visit.is_still_to_come(now),
    may_set_order: visit.helper_id == user.id and visit.is_still_to_come(now),
    possible_move: if visit.helper_id == user.id {
      proposals.possible_move(id, visit, now)
    } else {
      none
    },
    minutes_left: visit.minutes_left(),
    sharers: sharers(db, user, now, visit),
    round: visit.round(),
    next_share: if visit.has_room(now, 1) { visit.next_share() } else { none },
    could_join: candidates(db, user, now, visit),
  }
}

fn sharers(db: State, user: User, now: Moment, visit: Visit) -> List<Sharer> {
  claim result.size == visit.stops.size
  claim every place, sharer in result {
    sharer.household_id == visit.stops[place].household_id
      and sharer.share == visit.shares()[place]
      and sharer.reply == reply_for(db, user.id, now, visit, place)
  }

  (shares, is_proposed) = (visit.shares(), visit.proposal(now) is not none)
  var found = List<Sharer>()
  for place, stop in visit.stops {
    found.push(Sharer {
      household_id: stop.household_id,
      name: households.name_of(db, stop.household_id),
      is_us: access.lives_in(db, user.id, stop.household_id),
      jobs: stop.bookings.map(booking => Text(booking.title)),
      minutes: stop.minutes(),
      share: shares[place],
      reply: if is_proposed { access.visible_reply(db, user.id, visit, stop) } else { none },
    })
  }

  found
}

fn candidates(db: State, user: User, now: Moment, visit: Visit) -> List<Candidate> {
  claim all_fit(db, user.id, now, visit, result)
  claim leave_none_out(db, user.id, now, visit, result)

  choices.for_visit(db, now, visit).map(((job, choice)) => Candidate {
    job_id: choice.deal.job_id,
    title: job.details.title,
    household: households.name_of(db, job.household_id),
    minutes: choice.deal.minutes,
    our_choice: if access.lives_in(db, user.id, job.household_id) { choice } else { none },
  })
}

// The street is shown the visit's terms, any proposal, its free minutes, its round, the shares that
// are on the bills, the one that a newcomer would get, and just the jobs that fit.
pub spec fn is_true_to(
  db: State,
  user_id: Str,
  now: Moment,
  visit: Visit,
  seen: SharedVisit,
) -> Bool {
  taken = visit.stops.sum(stop => stop.bookings.sum(booked => booked.minutes))
  seen.terms == visit.terms
    and seen.proposal
      == fitting.open_proposal(visit, now).map(starts => Terms { ..visit.terms, starts })
    and (seen.possible_move is none or user_id == visit.helper_id)
    and seen.minutes_left == visit.terms.length - taken
    and seen.sharers.size == visit.stops.size
    and every place, sharer in seen.sharers {
      sharer.household_id == visit.stops[place].household_id
        and sharer.share == visit.shares()[place]
        and sharer.reply == reply_for(db, user_id, now, visit, place)
    }
    and visit.is_round(seen.round)
    and (seen.next_share is none or seen.next_share == visit.next_share())
    and all_fit(db, user_id, now, visit, seen.could_join)
    and leave_none_out(db, user_id, now, visit, seen.could_join)
}

// A household's reply is shown to its residents and the helper, and to nobody else.
spec fn reply_for(db: State, user_id: Str, now: Moment, visit: Visit, place: Int) -> YesOrNo? {
  stop = visit.stops[place]
  may_see = user_id == visit.helper_id or db.residents.row(user_id) == stop.household_id
  if may_see and fitting.open_proposal(visit, now) is not none { stop.reply } else { none }
}

spec fn all_fit(db: State, user_id: Str, now: Moment, visit: Visit, listed: [Candidate]) -> Bool {
  every candidate in listed {
    any choice: Choice {
      fitting.can_join(db, now, visit, choice.deal, choice.share)
        and stands_for(db, user_id, candidate, choice.deal, choice.share)
    }
  }
}

spec fn leave_none_out(
  db: State,
  user_id: Str,
  now: Moment,
  visit: Visit,
  listed: [Candidate],
) -> Bool {
  every deal: Deal {
    every share: Usd {
      if fitting.can_join(db, now, visit, deal, share) {
        any candidate in listed { stands_for(db, user_id, candidate, deal, share) }
      }
    }
  }
}

// The job's own household is given the deal to accept, and nobody else is given its price.
spec fn stands_for(db: State, user_id: Str, candidate: Candidate, deal: Deal, share: Usd) -> Bool {
  job = db.jobs.row(deal.job_id) else return false
  if candidate.job_id != deal.job_id { return false }
  if db.residents.row(user_id) != job.household_id { return candidate.our_choice is none }
  candidate.our_choice is some(choice) and choice.deal == deal and choice.share == share
}
