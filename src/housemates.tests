import tasks
import test_tabs { css }
import server/scenarios { TestClient, wait }
import ./bills
import ./canceling
import ./households
import ./jobs
import ./main { play }
import ./our_street
import ./people
import ./settling
import ./testing/cast { joined, new_helper, new_housemate, new_resident, signed_in }
import ./testing/steps { accepting, book, choices_for, quoted_job }

with scenarios

// As their household's own page gives it.
fn housemate_id(resident: TestClient) -> Text {
  copy (resident.send(Server.households.ours()) else never).people.filter(it => it.is_me)[0].id
}

test "a housemate moves in with a code, and the two pay one share" with test_tabs {
  play(() => {
    (ann, al, sam) = (new_resident("Ann"), joined("Al"), new_helper("Sam"))
    (anns, als) = (ann.open_tab("/household"), al.open_tab("/household"))
    anns.click("Invite someone")
    als.type("Household code", anns.value("Their code"))
    als.click("Move in")
    expect als.texts(css("h1")) == ["Elm Street"]

    visit_id = book(ann, quoted_job(ann, sam, "Gate", 30))
    _ = book(al, quoted_job(al, sam, "Lamp", 10))
    expect sam.send(Server.bills.on_visit(visit_id)).map(bill => (bill.share, bill.total))
      == [(40.00, 80.00)]
  })
}

test "two housemates who book the same job together book it once" {
  play(() => {
    ann = new_resident("Ann")
    (pair, gate) =
      ([new_housemate(ann, "Al"), copy ann], quoted_job(ann, new_helper("Sam"), "Gate", 30))
    call = accepting(ann, gate)
    expect tasks.map_index(2, i => pair[i].post_call(call)).count(reply => reply.status() == 200)
      == 1
  })
}

test "a helper who moves in loses their quotes for that household, and no others" {
  play(() => {
    (ann, bo, sam) = (new_resident("Ann"), new_resident("Bo"), new_helper("Sam"))
    (gate, tap) = (quoted_job(ann, sam, "Gate", 30), quoted_job(bo, sam, "Tap", 30))
    lamp = quoted_job(ann, new_helper("Tess"), "Lamp", 30)
    sam.send(Server.housemates.move_in(ann.send(Server.housemates.new_code())))
    expect choices_for(ann, gate).is_empty()
    expect choices_for(bo, tap).size == 1 and choices_for(ann, lamp).size == 1
  })
}

test "a code works once, for a week, and not after someone is removed" {
  play(() => {
    (ann, al, mal) = (new_resident("Ann"), joined("Al"), joined("Mal"))
    used = ann.send(Server.housemates.new_code())
    al.send(Server.housemates.move_in(used))
    expect mal.send(Server.housemates.move_in(used)) fails e
      and e.message.contains("wrong, used or expired")

    kept = al.send(Server.housemates.new_code())
    expect new_resident("Bo").send(Server.housemates.move_out(housemate_id(al))) fails e
      and e.kind is :not_found
    ann.send(Server.housemates.move_out(housemate_id(al)))
    expect al.send(Server.jobs.ours()) fails e and e.kind is :forbidden
    expect al.send(Server.housemates.move_in(kept)) fails e and e.kind is :invalid

    stale = ann.send(Server.housemates.new_code())
    wait(24h * 7)
    expect al.send(Server.housemates.move_in(stale)) fails e and e.kind is :invalid
  })
}

test "someone whose account is disabled can't come back with a code that they kept" {
  play(() => {
    mal = new_housemate(new_resident("Ann"), "Mal")
    kept = mal.send(Server.housemates.new_code())
    signed_in("admin").send(Server.people.set_disabled(housemate_id(mal), true))
    expect joined("Mal-again").send(Server.housemates.move_in(kept)) fails e and e.kind is :invalid
  })
}

test "the last resident can leave once nothing is booked, and their jobs go too" with test_tabs {
  play(() => {
    (ann, bo, sam) = (new_resident("Ann"), new_resident("Bo"), new_helper("Sam"))
    gate = quoted_job(ann, sam, "Gate", 30)
    visit_id = book(ann, gate)
    expect ann.send(Server.housemates.move_out(housemate_id(ann))) fails e
      and e.message.contains("still have a job booked")

    ann.send(Server.canceling.take_off(visit_id, gate))
    tab = ann.open_tab("/household")
    tab.click("Move out: Ann")
    tab.click("Confirm")
    expect tab.is_visible("Where do you live?")
    street = bo.send(Server.our_street.overview()) else never
    expect street.household_count == 1 and street.waiting.is_empty()
  })
}

test "when the last resident leaves, their address is kept only if a helper is still owed" {
  play(() => {
    (ann, sam) = (new_resident("Ann"), new_helper("Sam"))
    gate = quoted_job(ann, sam, "Gate", 30)
    visit_id = book(ann, gate)
    wait(26h)
    sam.send(Server.settling.record(visit_id, gate, true))
    household_id = copy sam.send(Server.bills.on_visit(visit_id))[0].household_id
    has_paid = each(false, true)
    sam.send(Server.settling.set_paid(visit_id, household_id, has_paid))

    ann.send(Server.housemates.move_out(housemate_id(ann)))
    sam.send(Server.settling.set_paid(visit_id, household_id, false))
    [bill] = sam.send(Server.bills.on_visit(visit_id)) else never
    expect bill.total == 70.00
    expect bill.contact.address == if has_paid { "" } else { "12 Elm Street" }
  })
}

test "an address that was kept for a debt goes once that's paid" {
  play(() => {
    (ann, sam) = (new_resident("Ann"), new_helper("Sam"))
    gate = quoted_job(ann, sam, "Gate", 30)
    visit_id = book(ann, gate)
    wait(26h)
    sam.send(Server.settling.record(visit_id, gate, true))
    ann.send(Server.housemates.move_out(housemate_id(ann)))

    household_id = copy sam.send(Server.bills.on_visit(visit_id))[0].household_id
    for is_paid in [true, false] {
      sam.send(Server.settling.set_paid(visit_id, household_id, is_paid))
    }

    expect sam.send(Server.bills.on_visit(visit_id))[0].contact.address == ""
  })
}
