// These break each rule about moving on purpose, and check that it's that rule which objects.
import server/saved_state
import ./rules { broken_rule }
import ./visit { Visit }
import ./visit_rules { offer, shared_sample }

fn new_start() -> Moment { offer().starts + 48h }

// Ann and Bo are on the visit "first", which Sam proposes to move.
fn proposed_sample() -> State {
  var db = shared_sample()
  _ = db.visits.update("first", visit => { visit.proposed = new_start() })
  db
}

fn objection(before: State, user_id: Str, make_edit: fn(edit Visit)) -> Text? {
  tx = saved_state.fake_tx(user_id, Moment.epoch())
  broken_rule(before, tx, db => { _ = db.visits.update("first", make_edit) })
}

test "only its helper proposes a time for a visit, or withdraws it" {
  proposed = each(some(new_start() + 1h), none)
  expect objection(proposed_sample(), "sam", visit => { visit.proposed = proposed }) is none
  expect objection(proposed_sample(), "ann", visit => { visit.proposed = proposed })
    == "only its helper proposes a time for a visit"
}
