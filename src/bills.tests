import calls { Edit }
import test_tabs { css }
import server/scenarios { wait }
import ../share/job_details { JobDetails }
import ./households { HomeDetails }
import ./jobs
import ./main { play }
import ./settling
import ./testing/cast { home_details, new_helper, new_resident, signed_in }
import ./testing/scene { Scene, visit_with_four_jobs }
import ./testing/steps { book, send_quote }

with scenarios

test "a household sees its own bill, and when to expect the helper" with test_tabs {
  play(() => {
    Scene { bo, di, visit_id, .. } = visit_with_four_jobs()
    tab = bo.open_tab("/visits/{visit_id}")
    expect tab.texts(css(".bill .amount"))
      == ["Tap $15.00", "Share of the call-out fee $13.33", "Total $28.33"]
    expect tab.texts(css(".contact li")) == ["Around 10:39 AM", "555-0100"]
    expect di.send(Server.bills.on_visit(visit_id)).is_empty()
  })
}

test "the helper sees every bill, and how to find each household" with test_tabs {
  play(() => {
    Scene { sam, visit_id, .. } = visit_with_four_jobs()
    tab = sam.open_tab("/visits/{visit_id}")
    expect tab.texts(css(".bill .total")) == ["Total $52.34", "Total $28.33", "Total $25.33"]
    expect tab.texts(css(".contact li"))[..4]
      == ["Around 10:00 AM", "12 Elm Street", "555-0123", "Ask for Ann."]
    expect tab.is_visible("$106.00 in all")
  })
}

test "a bill says to pay if a job was done, and otherwise only if the helper came" with test_tabs {
  play(() => {
    Scene { ann, bo, sam, visit_id, tap, .. } = visit_with_four_jobs()
    wait(28h)
    for line in ann.send(Server.bills.on_visit(visit_id))[0].lines {
      sam.send(Server.settling.record(visit_id, line.job_id, true))
    }

    sam.send(Server.settling.record(visit_id, tap, false))
    (anns, bos) = (ann.open_tab("/visits/{visit_id}"), bo.open_tab("/visits/{visit_id}"))
    expect anns.texts(css(".bill .total, .bill .muted")) == ["Total $52.34", "Pay Sam directly."]
    expect bos.texts(css(".bill .total, .bill .muted"))
      == ["Total $13.33", "You owe this only if Sam came."]
  })
}

test "the helper can still read a job's details once it's booked" with test_tabs {
  play(() => {
    (ann, sam) = (new_resident("Ann"), new_helper("Sam"))
    gate = ann.send(Server.jobs.post(JobDetails { title: "Gate", description: "Bring hinges." }))
    send_quote(sam, gate, 30.00, 30)
    expect sam.open_tab("/visits/{book(ann, gate)}").is_visible("Bring hinges.")
  })
}

test "a helper from long ago can't read new directions by marking a bill unpaid" {
  play(() => {
    Scene { bo, sam, visit_id, tap, .. } = visit_with_four_jobs()
    household_id = copy bo.send(Server.bills.on_visit(visit_id))[0].household_id
    wait(27h)
    sam.send(Server.settling.record(visit_id, tap, true))
    sam.send(Server.settling.set_paid(visit_id, household_id, true))

    wait(24h * 30)
    changed = HomeDetails { ..home_details("Bo"), directions: "The key safe opens with 4711." }
    _ = signed_in("Bo").send(Server.households.update(Edit.of(home_details("Bo"), changed)))
    snooper = signed_in("Sam")
    snooper.send(Server.settling.set_paid(visit_id, household_id, false))
    expect snooper.send(Server.bills.on_visit(visit_id))[1].contact == Contact {}
  })
}

test "a helper who is owed can find the household for 30 days" {
  play(() => {
    looking = Server.bills.on_visit(visit_with_four_jobs().visit_id)
    wait(26h + 24h * 30)
    sam = signed_in("Sam")
    expect sam.send(looking)[0].contact.address == "12 Elm Street"
    wait(1h)
    expect sam.send(looking)[0].contact == Contact {}
  })
}
