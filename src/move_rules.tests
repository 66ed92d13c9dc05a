// These break each rule about moving on purpose, and check that it's that rule which objects.
import server/saved_state
import ../share/money { Usd }
import ./state { Quote }
import ./testing/samples { broken_rule, offer, shared_sample }

fn new_start() -> Moment { offer().starts + 48h }

// Ann and Bo are on the visit "first", which Sam proposes to move.
fn proposed_sample(anns: YesOrNo? = none, bos: YesOrNo? = none) -> State {
  var db = shared_sample()
  _ = db.visits.update("first", visit => {
    visit.proposed = new_start()
    visit.stops[0].reply = anns
    visit.stops[1].reply = bos
  })

  db
}

fn objection(before: State, user_id: Str, make_edit: fn(edit Visit)) -> Text? {
  tx = saved_state.fake_tx(user_id, Moment.epoch())
  broken_rule(before, tx, db => { _ = db.visits.update("first", make_edit) })
}

test "only its helper proposes a time for a visit, or withdraws it" {
  proposed = each(some(new_start() + 1h), none)
  expect objection(proposed_sample(), "sam", visit => { visit.proposed = proposed }) is none
  expect objection(proposed_sample(), "ann", visit => { visit.proposed = proposed })
    == "only its helper proposes a time for a visit"
}

test "only a household answers for itself, and its answer doesn't outlast the time" {
  rule = "only a household answers for itself, and for the time that's proposed"
  expect objection(proposed_sample(anns: :no), "ann", say_yes) is none
  expect objection(proposed_sample(anns: :no), each("bo", "sam"), say_yes) == rule
  expect objection(shared_sample(), "ann", say_yes) == rule
  expect objection(proposed_sample(anns: :yes), "sam", visit => {
    visit.proposed = new_start() + 1h
  }) == rule
}

fn say_yes(edit visit: Visit) { visit.stops[0].reply = :yes }

// Moves everyone, whatever they said.
fn move_all(edit visit: Visit) {
  visit = visit.with_proposed(none)
  visit.terms.starts = new_start()
}

test "a visit moves only to the time that's proposed, before either start" {
  rule = "a visit moves only before it starts, to the time that's proposed"
  var agreed = proposed_sample(:yes, :yes)
  expect objection(agreed, each("sam", "bo"), move_all) is none
  expect objection(agreed, "cy", move_all) == rule
  expect objection(shared_sample(), "sam", move_all) == rule
  expect objection(agreed, "sam", visit => { visit = visit.moved_to(new_start() + 1m) }) == rule

  proposed = each(new_start(), offer().starts - 1h)
  _ = agreed.visits.update("first", visit => { visit.proposed = proposed })
  too_late = broken_rule(agreed, saved_state.fake_tx("sam", min(proposed, offer().starts)), db => {
    _ = db.visits.update("first", visit => { visit = visit.moved_to(proposed) })
  })

  expect too_late == rule
}

test "a household is moved only if it says yes, and with its jobs as they were" {
  rule = "a household is moved only if it says yes, and with its jobs as they were"
  undecided = proposed_sample(:yes, each(some(YesOrNo.no), none))
  expect objection(undecided, "bo", move_all) is none
  expect objection(undecided, each("sam", "ann"), move_all) == rule

  dearer = objection(proposed_sample(:yes, :yes), "sam", visit => {
    move_all(edit visit)
    visit.stops[0].bookings[0].price = 26.00
  })

  expect dearer == rule
}

test "a household ends a helper's offer only by moving a visit away from that time" {
  (moves, overlaps, price) = (each(false, true), each(false, true), Usd.units(each(2500, 100)))
  var before = proposed_sample(anns: :yes)
  offered = offer().at(if overlaps { offer().ends() - 1m } else { offer().ends() })
  before.quotes.put(("cy-job", "sam"), Quote { price: 25.00, minutes: 30, offer: offered })
  objected = broken_rule(before, saved_state.fake_tx("bo", Moment.epoch()), db => {
    if moves { _ = db.visits.update("first", move_all) }
    db.quotes.put(("cy-job", "sam"), Quote { price, minutes: 30, offer: none })
  })

  may = moves and overlaps and price == 25.00
  expect objected == if may { none } else { some("only a helper can set their quotes") }
}

test "only a helper who moves a visit leaves a household behind, and not one that said yes" {
  (user_id, bos, moves) =
    (each("sam", "ann"), each(some(YesOrNo.yes), some(YesOrNo.no), none), each(false, true))
  objected = broken_rule(
    proposed_sample(:yes, bos),
    saved_state.fake_tx(user_id, Moment.epoch()),
    db => {
      _ = db.visits.update("first", visit => {
        visit.remove("bo-home", "bo-job")
        if moves { move_all(edit visit) }
      })

      db.reopen("bo-job")
    },
  )

  may = user_id == "sam" and moves and bos != :yes
  expect objected
    == if may { none } else { some("a job is taken off only by its household, in time") }
}
