import tasks
import test_tabs { css }
import server/scenarios { wait }
import ./bills
import ./jobs
import ./ledger
import ./main { play }
import ./testing/cast { new_helper }
import ./testing/dates { thursday_at_ten, tuesday }
import ./testing/scene { Scene, visit_for_one, visit_with_four_jobs }
import ./testing/steps { book, calling_off, catch_up, send_quote, totals }
import ./visits

with scenarios

test "a job that isn't done comes off the bill and reopens, but the share stays" with test_tabs {
  play(() => {
    Scene { ann, sam, visit_id, .. } = visit_with_four_jobs()
    wait(26h)
    sams = sam.open_tab("/visits/{visit_id}")
    for button in ["Done: Gate", "Confirm", "Not done: Lamp", "Confirm", "Mark paid: Ann's house"] {
      sams.click(button)
    }

    expect sams.is_visible("$97.00 in all") and not sams.is_visible("Call off")
    expect sams.is_visible("Ask for Bo.") and not sams.is_visible("Ask for Ann.")
    expect sam.send(calling_off(sam, visit_id)) fails e
      and e.message.contains("can't be called off")

    anns = ann.open_tab("/visits/{visit_id}")
    expect anns.texts(css(".bill .amount"))
      == ["Gate $30.00", "Lamp $0.00", "Share of the call-out fee $13.34", "Total $43.34"]
    expect anns.is_visible("Paid")
    anns.click("Our jobs")
    expect anns.texts(css("h2, .cover")) == ["Open", "Lamp", "Done", "Gate"]
    anns.click("Lamp")
    expect anns.is_visible("1 job done since March\u{a0}2027. Sam mends things.")
  })
}

test "the helper records a job once the visit starts, and its household once it's over" {
  play(() => {
    Scene { ann, bo, sam, visit_id, gate, .. } = visit_with_four_jobs()
    not_done = Server.settling.record(visit_id, gate, false)
    expect sam.send(not_done) fails e and e.message == "The visit hasn't started yet."
    wait(26h)
    expect ann.send(not_done) fails e and e.message == "Wait until the visit is over."
    wait(1h)
    expect bo.send(not_done) fails e and e.message == "That isn't your job."
    ann.send(not_done)
    expect sam.send(Server.settling.record(visit_id, gate, true)) fails e
      and e.message.contains("already said")
  })
}

test "only the helper marks a bill paid, and only once it's final" {
  play(() => {
    Scene { bo, sam, visit_id, tap, .. } = visit_with_four_jobs()
    paying = Server.settling.set_paid(
      visit_id,
      bo.send(Server.bills.on_visit(visit_id))[0].household_id,
      true,
    )
    wait(26h)
    expect sam.send(paying) fails e and e.message == "First say which of their jobs were done."
    sam.send(Server.settling.record(visit_id, tap, true))
    expect bo.send(paying) fails e and e.kind is :forbidden
    sam.send(paying)
  })
}

test "calling off a missed visit leaves alone a job that has moved to another" {
  play(() => {
    Scene { ann, sam, visit_id, gate, .. } = visit_with_four_jobs()
    wait(28h)
    ann.send(Server.settling.record(visit_id, gate, false))
    send_quote(sam, gate, 30.00, 30, thursday_at_ten())
    later = book(ann, gate)
    sam.send(calling_off(sam, visit_id))
    expect ann.send(Server.jobs.one(gate)).appointment?.visit_id == later
  })
}

// Sam's visit has a $60 fee. Ann's gate is $20 and Bo's tap is $15. It has ended with no answer.
fn unmarked_visit() -> Scene {
  scene = visit_for_one(tuesday(fee: 60.00), gate_minutes: 20)
  _ = book(scene.bo, scene.tap)
  wait(28h)
  _ = scene.catch_everyone_up()
  scene
}

test "when every household marks its jobs not done, the visit is off and nobody owes" {
  play(() => {
    Scene { ann, bo, sam, visit_id, gate, tap, .. } = unmarked_visit()
    ann.send(Server.settling.record(visit_id, gate, false))
    expect totals(sam, visit_id) == [30.00, 45.00]
    send_quote(new_helper("Tom"), gate, 20.00, 20, thursday_at_ten())
    with_tom = book(ann, gate)
    _ = catch_up(ann)

    bo.send(Server.settling.record(visit_id, tap, false))
    expect totals(ann, visit_id) + totals(bo, visit_id) == []
    expect sam.send(Server.visits.one(visit_id)).stage is :called_off
    expect sam.send(Server.ledger.earnings()).is_empty()
    expect bo.send(Server.jobs.one(tap)).appointment is none
    expect ann.send(Server.jobs.one(gate)).appointment?.visit_id == with_tom

    why = "visit is off, because every household marked its jobs not done."
    expect catch_up(ann) == ["Sam's {why} You owe nothing for it."]
    expect catch_up(bo).is_empty()
    expect catch_up(sam) == [
      "Ann's house marked “Gate” not done.",
      "Bo's house marked “Tap” not done.",
      "Your {why} Nobody owes you anything for it.",
    ]
  })
}

test "the fee stands if the helper answered for a job" {
  play(() => {
    Scene { ann, bo, sam, visit_id, gate, tap, .. } = unmarked_visit()
    sam.send(Server.settling.record(visit_id, gate, false))
    expect catch_up(ann) == ["Sam marked “Gate” not done."] and catch_up(bo).is_empty()
    bo.send(Server.settling.record(visit_id, tap, false))
    expect totals(sam, visit_id) == [30.00, 30.00]
  })
}

test "the fee stands if a household says that its job was done, first or last" {
  play(() => {
    Scene { ann, bo, sam, visit_id, gate, tap, .. } = unmarked_visit()
    is_first = each(false, true)
    if is_first { ann.send(Server.settling.record(visit_id, gate, true)) }
    bo.send(Server.settling.record(visit_id, tap, false))
    if not is_first { ann.send(Server.settling.record(visit_id, gate, true)) }
    expect totals(sam, visit_id) == [50.00, 30.00]
    expect catch_up(sam).has("Ann's house marked “Gate” done.")
  })
}

test "the fee stands if a bill was marked paid before the last answer" {
  play(() => {
    Scene { ann, bo, sam, visit_id, gate, tap, .. } = unmarked_visit()
    ann.send(Server.settling.record(visit_id, gate, false))
    household_id = copy ann.send(Server.bills.on_visit(visit_id))[0].household_id
    sam.send(Server.settling.set_paid(visit_id, household_id, true))
    bo.send(Server.settling.record(visit_id, tap, false))
    expect totals(bo, visit_id) == [30.00]

    sam.send(Server.settling.set_paid(visit_id, household_id, false))
    expect totals(sam, visit_id) == [30.00, 30.00]
  })
}

test "of answers that are sent together, the households' call the visit off unless the helper's won" {
  play(() => {
    Scene { ann, bo, sam, visit_id, gate, tap, .. } = unmarked_visit()
    (people, job_ids) = ([ann, bo, copy sam], [gate, copy tap, tap])
    replies = simulate(only: [], () => tasks.map_index(3, i => {
      people[i].post_call(Server.settling.record(visit_id, job_ids[i], false))
    }))

    expect replies.count(reply => reply.status() == 200) == 2
    expect totals(sam, visit_id).sum() == if replies[2].status() == 200 { 60.00 } else { 0.00 }
  })
}

test "the page explains to both sides what calls a visit off" with test_tabs {
  play(() => {
    Scene { ann, bo, sam, visit_id, tap, .. } = unmarked_visit()
    (anns, sams) = (ann.open_tab("/visits/{visit_id}"), sam.open_tab("/visits/{visit_id}"))
    rule = "Once the visit is over, it's called off if every household marks all its jobs not done, and then nobody owes anything."
    rest = "for any job, any job is done, or a bill is marked paid."
    expect anns.texts(css("[role=note]")) == ["{rule} The fee stands if Sam answers {rest}"]
    expect sams.texts(css("[role=note]")) == ["{rule} The fee stands if you answer {rest}"]

    bo.send(Server.settling.record(visit_id, tap, false))
    anns.click("Not done: Gate")
    anns.click("Confirm")
    expect anns.is_visible("This visit is off")
  })
}
