// These break each rule about moving on purpose, and check that it's that rule which objects.
import server/saved_state
import ./rules { broken_rule }
import ./visit_rules { offer, shared_sample }

fn new_start() -> Moment { offer().starts + 48h }

// Ann and Bo are on the visit "first", which Sam proposes to move.
fn proposed_sample(anns: YesOrNo? = none, bos: YesOrNo? = none) -> State {
  var db = shared_sample()
  _ = db.visits.update("first", visit => {
    visit.proposed = new_start()
    visit.stops[0].reply = anns
    visit.stops[1].reply = bos
  })

  db
}

fn objection(before: State, user_id: Str, make_edit: fn(edit Visit)) -> Text? {
  tx = saved_state.fake_tx(user_id, Moment.epoch())
  broken_rule(before, tx, db => { _ = db.visits.update("first", make_edit) })
}

test "only its helper proposes a time for a visit, or withdraws it" {
  proposed = each(some(new_start() + 1h), none)
  expect objection(proposed_sample(), "sam", visit => { visit.proposed = proposed }) is none
  expect objection(proposed_sample(), "ann", visit => { visit.proposed = proposed })
    == "only its helper proposes a time for a visit"
}

test "only a household answers for itself, and its answer doesn't outlast the time" {
  rule = "only a household answers for itself, and for the time that's proposed"
  expect objection(proposed_sample(anns: :no), "ann", say_yes) is none
  expect objection(proposed_sample(anns: :no), each("bo", "sam"), say_yes) == rule
  expect objection(shared_sample(), "ann", say_yes) == rule
  expect objection(proposed_sample(anns: :yes), "sam", visit => {
    visit.proposed = new_start() + 1h
  }) == rule
}

fn say_yes(edit visit: Visit) { visit.stops[0].reply = :yes }
