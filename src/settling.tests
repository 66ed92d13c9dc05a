import test_tabs { css }
import server/scenarios { wait }
import ../share/terms { Terms }
import ./bills { SharedScene, shared_visit }
import ./booking { book }
import ./canceling { calling_off }
import ./jobs
import ./main { play }
import ./quotes { send_quote, tuesday }

with scenarios

test "a job that isn't done comes off the bill and reopens, but the share stays" with test_tabs {
  play(() => {
    SharedScene { ann, sam, visit_id, .. } = shared_visit()
    wait(26h)
    sams = sam.open_tab("/visits/{visit_id}")
    for button in ["Done: Gate", "Confirm", "Not done: Lamp", "Confirm", "Mark paid: Ann's house"] {
      sams.click(button)
    }

    expect sams.is_visible("$97.00 in all") and not sams.is_visible("Call off")
    expect sams.is_visible("Ask for Bo.") and not sams.is_visible("Ask for Ann.")
    expect sam.send(calling_off(sam, visit_id)) fails e
      and e.message.contains("can't be called off")

    anns = ann.open_tab("/visits/{visit_id}")
    expect anns.texts(css(".bill .amount"))
      == ["Gate $30.00", "Lamp $0.00", "Share of the call-out fee $13.34", "Total $43.34"]
    expect anns.is_visible("Paid")
    anns.click("Our jobs")
    expect anns.texts(css("h2, .cover")) == ["Open", "Lamp", "Done", "Gate"]
    anns.click("Lamp")
    expect anns.is_visible("1 job done since March 2027. Sam mends things.")
  })
}

test "the helper records a job once the visit starts, and its household once it's over" {
  play(() => {
    SharedScene { ann, bo, sam, visit_id, gate, .. } = shared_visit()
    not_done = Server.settling.record(visit_id, gate, false)
    expect sam.send(not_done) fails e and e.message == "The visit hasn't started yet."
    wait(26h)
    expect ann.send(not_done) fails e and e.message == "Wait until the visit is over."
    wait(1h)
    expect bo.send(not_done) fails e and e.message == "That isn't your job."
    ann.send(not_done)
    expect sam.send(Server.settling.record(visit_id, gate, true)) fails e
      and e.message.contains("already said")
  })
}

test "only the helper marks a bill paid, and only once it's final" {
  play(() => {
    SharedScene { bo, sam, visit_id, tap, .. } = shared_visit()
    paying = Server.settling.set_paid(
      visit_id,
      bo.send(Server.bills.on_visit(visit_id))[0].household_id,
      true,
    )
    wait(26h)
    expect sam.send(paying) fails e and e.message == "First say which of their jobs were done."
    sam.send(Server.settling.record(visit_id, tap, true))
    expect bo.send(paying) fails e and e.kind is :forbidden
    sam.send(paying)
  })
}

test "calling off a missed visit leaves alone a job that has moved to another" {
  play(() => {
    SharedScene { ann, sam, visit_id, gate, .. } = shared_visit()
    wait(28h)
    ann.send(Server.settling.record(visit_id, gate, false))
    send_quote(sam, gate, 30.00, 30, Terms { ..tuesday(), starts: tuesday().starts + 48h })
    thursday = book(ann, gate)
    sam.send(calling_off(sam, visit_id))
    expect ann.send(Server.jobs.one(gate)).appointment?.visit_id == thursday
  })
}
