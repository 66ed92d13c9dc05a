import calls
import test_tabs { css }
import server/saved_state
import server/scenarios { wait }
import ./bills
import ./booking { Deal }
import ./disabling
import ./jobs
import ./ledger
import ./main { play }
import ./testing/cast { new_helper, new_housemate, new_resident }
import ./testing/samples { booked_sample, offer }
import ./testing/scene { Scene, visit_with_four_jobs }
import ./testing/steps { accepting, book, calling_off, choices_for, quoted_job }
import ./visits

with scenarios

test "a household keeps its place until it takes its last job off" with test_tabs {
  play(() => {
    Scene { ann, visit_id, .. } = visit_with_four_jobs()
    tab = ann.open_tab("/visits/{visit_id}")
    tab.click("Take off: Gate")
    tab.click("Take it off")
    expect tab.texts(css(".houses li"))[0] == "$13.34 You"

    tab.click("Take off: Lamp")
    tab.click("Take it off")
    expect tab.texts(css(".houses li"))
      == ["$20.00 Bo's house", "$20.00 Cy's house", "$13.33 Next to join"]
    expect tab.is_visible("1 hr 33 min free") and tab.count(css(".offer")) == 2
  })
}

test "nobody joins at a higher share than they were shown" {
  play(() => {
    Scene { bo, di, sam, visit_id, tap, .. } = visit_with_four_jobs()
    stale = accepting(di, quoted_job(di, sam, "Door", 10))
    bo.send(Server.canceling.take_off(visit_id, tap))
    expect di.send(stale) fails e and e.message.contains("your share has gone up")
    expect bo.send(Server.canceling.take_off(visit_id, tap)) fails e
      and e.message == "That job is no longer on this visit."
  })
}

test "a job that was shown with no extra fee isn't booked with one" with test_tabs {
  play(() => {
    (ann, sam) = (new_resident("Ann"), new_helper("Sam"))
    (gate, _) = (quoted_job(ann, sam, "Gate", 30), quoted_job(ann, sam, "Lamp", 9))
    (visit_id, al) = (book(ann, gate), new_housemate(ann, "Al"))
    tab = ann.open_tab("/")
    tab.click("Add to the visit: Lamp")
    expect tab.is_visible("Add to the visit for $9.00?")
    tab.set_network(:late_request(2s))
    tab.click("Confirm")
    al.send(Server.canceling.take_off(visit_id, gate))
    wait(10s)
    expect ann.send(Server.ledger.spending()).map(entry => entry.total) == []
    expect tab.screen().contains("your share has gone up")
  })
}

test "when the last household leaves, the visit is off and the helper is free" {
  play(() => {
    (ann, cy, sam) = (new_resident("Ann"), new_resident("Cy", "Oak Lane"), new_helper("Sam"))
    (gate, shelf) = (quoted_job(ann, sam, "Gate", 30), quoted_job(cy, sam, "Shelf", 30))
    visit_id = book(ann, gate)
    ann.send(Server.canceling.take_off(visit_id, gate))
    expect ann.send(Server.visits.one(visit_id)).stage is :called_off
    expect book(cy, shelf) != visit_id
  })
}

test "a job is taken off only by its household, and only before the visit starts" {
  play(() => {
    Scene { ann, bo, sam, visit_id, gate, .. } = visit_with_four_jobs()
    taking_off = Server.canceling.take_off(visit_id, gate)
    expect bo.send(taking_off) fails e and e.kind is :not_found
    expect sam.send(taking_off) fails e and e.kind is :forbidden
    wait(25h)
    expect ann.send(taking_off) fails e and e.message.contains("too late")
  })
}

test "a helper calls a visit off, which reopens its jobs but not its time" with test_tabs {
  play(() => {
    Scene { ann, sam, visit_id, gate, .. } = visit_with_four_jobs()
    expect ann.send(calling_off(sam, visit_id)) fails e and e.kind is :forbidden

    tab = sam.open_tab("/visits/{visit_id}")
    tab.click("Call off")
    tab.click("Call it off")
    expect tab.is_visible("This visit is off")
    expect ann.send(Server.bills.on_visit(visit_id)).is_empty()
    expect ann.send(Server.jobs.ours()).map(job => (job.appointment is none, job.quote_count))
      == [(true, 1), (true, 1)]
    expect choices_for(ann, gate).is_empty()
  })
}

test "putting the clock back doesn't reopen a visit on which a job is done" {
  var db = booked_sample(:done)
  day_before = offer().starts - 24h
  var anns = saved_state.fake_tx("ann", day_before), bos = saved_state.fake_tx("bo", day_before)
  expect take_off(edit db, edit anns, "first", "ann-job") fails calls.CallError(e)
    and e.message.contains("too late")

  deal = Deal { job_id: "bo-job", helper_id: "sam", price: 25.00, minutes: 30, terms: offer() }
  expect booking.accept(edit db, edit bos, Seen.of(deal), 20.00) fails calls.CallError(e)
    and e.message.contains("too late")

  var admins = saved_state.fake_tx("admin", day_before)
  disabling.retire_helper(edit db, edit admins, "sam")
  expect db.visits.get("first") == booked_sample(:done).visits.get("first")
}
