// These break each rule about visits on purpose, and check that it's that rule which objects.
import ../share/terms { Terms }
import ./testing/samples {
  booked_sample, booking_for, broken_rule, force, new_account, offer, shared_sample,
}
import ./visit { Outcome, Stop }

// `outcome` is what had been said of Ann's job before the edit.
fn objection(
  user_id: Str,
  after: Duration = 0s,
  outcome: Outcome = :planned,
  make_edit: fn(edit State),
) -> Text? {
  broken_rule(
    booked_sample(outcome),
    saved_state.fake_tx(user_id, Moment.epoch() + after),
    make_edit,
  )
}

fn objection_to_visit(
  user_id: Str,
  after: Duration = 0s,
  outcome: Outcome = :planned,
  make_edit: fn(edit Visit),
) -> Text? {
  objection(user_id, after, outcome, db => { _ = db.visits.update("first", make_edit) })
}

test "a visit's terms are those that were offered, and only its start ever changes" {
  fixed = "a visit's helper, street, length and fee never change"
  expect objection_to_visit("sam", visit => { visit.terms.length = 121 }) == fixed
  expect objection_to_visit("sam", visit => { visit.terms.fee = 41.00 }) == fixed
  expect objection_to_visit("sam", visit => { visit.helper_id = "tess" }) == fixed
  expect objection("sam", db => db.visits.remove("first")) == fixed

  made_up = Terms { ..offer(), starts: offer().starts + 24h }
  expect objection("bo", db => force(edit db, "second", "bo", terms: made_up))
    == "a visit is one that its helper offered"
}

test "a job is booked only by its household, on its street, in time and as quoted" {
  rule = "a job is booked by its household, in time and as quoted"
  expect objection("bo", db => force(edit db, "first", "bo")) is none
  expect objection(each("ann", "sam"), db => force(edit db, "first", "bo")) == rule
  expect objection("cy", db => force(edit db, "first", "cy")) == rule
  expect objection("bo", after: 24h, db => force(edit db, "first", "bo")) == rule

  altered =
    each(Booking { ..booking_for("bo"), price: 1.00 }, Booking { ..booking_for("bo"), minutes: 1 })
  expect objection("bo", db => force(edit db, "first", "bo", altered)) == rule
  expect objection_to_visit("sam", visit => { visit.stops[0].bookings[0].price = 99.00 }) == rule
}

test "nothing is booked without both a job and a quote for it" {
  var before = booked_sample()
  if each(false, true) {
    before.jobs.remove("bo-job")
  } else {
    before.quotes.remove(("bo-job", "sam"))
  }

  tx = saved_state.fake_tx("bo", Moment.epoch())
  expect broken_rule(before, tx, db => force(edit db, "first", "bo"))
    == "a job is booked by its household, in time and as quoted"
}

test "a job is taken off only by its household in time, or by calling the visit off" {
  rule = "a job is taken off only by its household, in time"
  expect objection(each("ann", "sam"), empty_the_visit) is none
  expect objection("bo", empty_the_visit) == rule
  expect objection("ann", after: 24h, empty_the_visit) == rule
}

fn empty_the_visit(edit db: State) {
  _ = db.visits.update("first", visit => visit.stops.clear())
  db.reopen("ann-job")
}

test "nobody is charged twice, for a job or for the fee" {
  once = "a job is on one visit at a time"
  expect objection("ann", db => force(edit db, "second", "ann")) == once
  expect objection_to_visit("ann", visit => visit.stops[0].bookings.push(booking_for("ann")))
    == once
  expect objection("ann", db => db.reopen("ann-job")) == once
  expect objection("ann", db => db.jobs.remove("ann-job"))
    == "a job changes only while it's open, and loses its quotes"
  expect objection("ann", db => force(edit db, "first", "ann"))
    == "a household has one share of a fee"
}

test "a helper is never booked in two places at once" {
  expect objection("bo", db => force(edit db, "second", "bo"))
    == "a helper is never booked in two places at once"

  // This is the check that a new release makes when it starts.
  var saved = booked_sample()
  expect all_are_clear(saved)
  force(edit saved, "second", "bo")
  expect not all_are_clear(saved)
}

test "a newcomer can't go ahead of those who joined earlier" {
  jumping_ahead = objection("bo", db => {
    force(edit db, "first", "bo")
    _ = db.visits.update("first", visit => visit.stops.reverse())
  })

  expect jumping_ahead == "households stay in the order that they joined"
}

// Other rules object first, so this asks the one about shares directly.
test "once a visit has started, nobody's share goes up" {
  (early, late) =
    (saved_state.fake_tx("bo", offer().starts - 1ms), saved_state.fake_tx("bo", offer().starts))
  expect shares_are_fixed(shared_sample(), booked_sample(), early)
  expect not shares_are_fixed(shared_sample(), booked_sample(), late)
}

const round_rule = "only its helper sets the order of a round, before the start"

test "only its helper gives or takes away a turn, and only before the start" {
  (user_id, time) = (each("sam", "ann", "bo"), each(offer().starts - 1ms, offer().starts))
  (was, turn): (Size?, Size?) = each((none, some(0)), (some(0), some(1)), (some(0), none))
  var before = shared_sample()
  _ = before.visits.update("first", visit => { visit.stops[1].turn = was })
  objected = broken_rule(before, saved_state.fake_tx(user_id, time), db => {
    _ = db.visits.update("first", visit => { visit.stops[1].turn = turn })
  })

  expect objected
    == if user_id == "sam" and time < offer().starts { none } else { some(round_rule) }
}

test "a household can't join at the front of the round" {
  expect objection("bo", db => {
    force(edit db, "first", "bo")
    _ = db.visits.update("first", visit => { visit.stops[1].turn = 0 })
  }) == round_rule
}

test "a clock that's put back doesn't reopen the order once a job has an answer" {
  expect objection_to_visit("sam", outcome: :done, visit => { visit.stops[0].turn = 0 })
    == round_rule
}

test "the helper answers from the start, the household from the end, and a neighbor never" {
  rule = "only the helper or the household says whether a job was done, in their turn"
  outcome = each(Outcome.done, :not_done)
  (user_id, turn) = each(("sam", 24h), ("ann", 26h))
  is_households = user_id == "ann"
  expect objection_to_outcome(user_id, turn, outcome, is_households) is none
  expect objection_to_outcome(user_id, turn, outcome, not is_households) == rule
  expect objection_to_outcome(user_id, turn - 1ms, outcome, is_households) == rule
  expect objection_to_outcome("bo", turn, outcome, is_households) == rule
}

// The outcome is for Ann's job. Bo's is on the visit too, so hers isn't the last.
fn objection_to_outcome(
  user_id: Str,
  after: Duration,
  outcome: Outcome,
  is_households: Bool,
) -> Text? {
  tx = saved_state.fake_tx(user_id, Moment.epoch() + after)
  broken_rule(shared_sample(), tx, db => set_outcome(edit db, outcome, is_households))
}

test "a visit can't stay on once every household has marked its jobs not done" {
  expect objection("ann", 26h, db => set_outcome(edit db, :not_done, is_households: true))
    == "a visit is off once every household has marked its jobs not done"
}

test "a household calls a visit off only with the last answer, after the others' denials" {
  (outcome, is_households) = (each(Outcome.planned, :not_done, :done), each(false, true))
  (user_id, time) = (each("ann", "bo", "cy"), each(offer().ends() - 1ms, offer().ends()))
  var before = shared_sample()
  set_outcome(edit before, outcome, is_households)
  objected = broken_rule(before, saved_state.fake_tx(user_id, time), db => {
    empty_the_visit(edit db)
    db.reopen("bo-job")
  })

  may = outcome is :not_done and is_households and user_id == "bo" and time == offer().ends()
  expect objected
    == if may { none } else { some("a job is taken off only by its household, in time") }
}

test "an answer is never changed or taken back, and a job that's done is never called off" {
  rule = "the first answer is final"
  for (outcome, second) in [
    (Outcome.done, Outcome.not_done),
    (:not_done, :done),
    (:done, :planned),
    (:not_done, :planned),
  ] {
    for user_id in ["sam", "ann"] {
      expect objection(user_id, 26h, outcome, db => set_outcome(edit db, second, user_id == "ann"))
        == rule
    }
  }

  expect objection("sam", 26h, :done, empty_the_visit) == rule
  expect objection("sam", 26h, :not_done, empty_the_visit) is none
}

fn set_outcome(edit db: State, outcome: Outcome, is_households: Bool = false) {
  marked = Booking { ..booking_for("ann"), outcome, is_marked_by_household: is_households }
  _ = db.visits.update("first", visit => { visit.stops[0].bookings[0] = marked })
  _ = db.jobs.update("ann-job", job => { job.visit_id = "first" })
  if outcome is :not_done { db.reopen("ann-job") }
}

test "only the helper says who has paid, and only once their jobs have an answer" {
  rule = "only the helper says who has paid"
  expect objection_to_visit("sam", 26h, each(:done, :not_done), mark_paid) is none
  expect objection_to_visit("ann", 26h, :done, mark_paid) == rule
  expect objection_to_visit("sam", 26h, :planned, mark_paid) == rule
}

fn mark_paid(edit visit: Visit) { visit.stops[0].is_paid = true }

test "only the helper marks a bill unpaid, and nobody calls a paid one off" {
  rule = "only the helper says who has paid"
  var paid = booked_sample(:not_done)
  _ = paid.visits.update("first", mark_paid)
  user_id = each("sam", "ann")
  unmarking = broken_rule(paid, saved_state.fake_tx(user_id, offer().ends()), db => {
    _ = db.visits.update("first", visit => { visit.stops[0].is_paid = false })
  })

  expect unmarking == if user_id == "sam" { none } else { some(rule) }
  expect broken_rule(paid, saved_state.fake_tx("sam", offer().ends()), empty_the_visit) == rule
}

test "staff call a visit off only before it starts, and only if its helper is disabled" {
  (time, is_disabled) = (each(offer().starts - 1ms, offer().starts), each(false, true))
  var before = booked_sample(), tx = saved_state.fake_tx("clerk", time, Role.staff.rank())
  helper_id = new_account(edit tx, "sam", is_disabled)
  _ = before.visits.update("first", visit => { visit.helper_id = helper_id })

  may = time < offer().starts and is_disabled
  expect broken_rule(before, tx, empty_the_visit)
    == if may { none } else { some("a job is taken off only by its household, in time") }
}

test "staff take a job off only before the start, and only if its whole household is disabled" {
  (time, role) = (each(offer().starts - 1ms, offer().starts), each(Role.member, :staff))
  disabled: List<Bool> = each([], [false], [true], [true, false], [true, true])
  var before = shared_sample(), tx = saved_state.fake_tx("clerk", time, role.rank())
  before.residents.remove("ann")
  for n, is_disabled in disabled {
    before.residents.put(new_account(edit tx, "ann{n}", is_disabled), "ann-home")
  }

  objected = broken_rule(before, tx, db => {
    _ = db.visits.update("first", visit => visit.remove("ann-home", "ann-job"))
    db.reopen("ann-job")
  })

  may = time < offer().starts and role is :staff and disabled.has(true) and not disabled.has(false)
  expect objected
    == if may { none } else { some("a job is taken off only by its household, in time") }
}

test "nobody is billed a share for no job, or for a second copy of one that wasn't done" {
  rule = "each household on a visit has a job, and no job is listed twice"
  expect objection_to_visit("ann", visit => visit.stops.push(Stop {
    household_id: "bo-home",
    bookings: [],
  })) == rule

  second_outcome = objection("sam", 26h, :not_done, db => {
    _ = db.visits.update("first", visit => visit.stops[0].bookings.push(Booking {
      ..booking_for("ann"),
      outcome: :done,
    }))

    _ = db.jobs.update("ann-job", job => { job.visit_id = "first" })
  })

  expect second_outcome == rule
}
