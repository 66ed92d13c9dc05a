// What happens when a visit moves. proposals.tests has what comes before that.
import tasks
import test_tabs { css }
import server/scenarios { TestClient, becomes_true, wait }
import ./bills
import ./canceling
import ./jobs
import ./ledger
import ./main { play }
import ./settling
import ./testing/cast { new_resident, signed_in }
import ./testing/dates { thursday_at_two, thursday_slot, tuesday, tuesday_slot }
import ./testing/scene { Scene, visit_for_three }
import ./testing/steps { book, choices_for, quoted_job, totals }

with scenarios

fn say_yes(scene: Scene, people: [TestClient], starts: Moment = thursday_at_two()) {
  for person in people { person.send(scene.replying(:yes, starts)) }
}

fn starts_of(scene: Scene) -> Moment { scene.seen_by(scene.sam).terms.starts }

test "the last yes moves the visit, and every rule then goes by its new time" with test_tabs {
  play(() => {
    scene = visit_for_three()
    scene.propose()
    scene.bo.send(scene.replying(:no))
    say_yes(scene, [scene.ann, scene.bo])
    expect starts_of(scene) == tuesday().starts
    say_yes(scene, [scene.cy])
    expect totals(scene.sam, scene.visit_id) == [43.34, 28.34, 25.33]
    tab = scene.bo.open_tab("/visits/{scene.visit_id}")
    expect tab.has_text(css("hgroup"), thursday_slot) and tab.count(css(".proposal")) == 0
    expect tab.is_visible("Around 2:30\u{a0}PM")
    tab.close()

    wait(tuesday().starts + 30m - Clock.now())
    expect scene.sam.send(Server.settling.record(scene.visit_id, scene.gate, true)) fails e
      and e.message == "The visit hasn't started yet."
    scene.bo.send(Server.canceling.take_off(scene.visit_id, scene.tap))

    wait(thursday_at_two() + 2h + 24h * 30 - 1m - Clock.now())
    (sam, looking) = (signed_in("Sam"), Server.bills.on_visit(scene.visit_id))
    expect sam.send(looking)[0].contact.address == "12 Elm Street"
    wait(1m)
    expect sam.send(looking)[0].contact.address == ""
  })
}

test "a visit can be moved again, even to a time that overlaps its own" {
  play(() => {
    scene = visit_for_three()
    for starts in [thursday_at_two(), thursday_at_two() - 1h, tuesday().starts] {
      scene.propose(starts)
      say_yes(scene, [scene.cy, scene.bo], starts)
      expect starts_of(scene) != starts
      say_yes(scene, [scene.ann], starts)
      expect starts_of(scene) == starts
        and totals(scene.sam, scene.visit_id) == [43.34, 28.34, 25.33]
    }
  })
}

test "a move ends just the helper's offers that overlap the old time, and keeps their quotes" {
  play(() => {
    (scene, ed) = (visit_for_three(), new_resident("Ed", "Ash Street"))
    door = quoted_job(scene.di, scene.sam, "Door", 20, tuesday(fee: 40.01))
    fence = quoted_job(ed, scene.sam, "Fence", 30, tuesday().at(tuesday().ends()))
    scene.propose()
    say_yes(scene, [scene.ann, scene.bo, scene.cy])
    expect choices_for(scene.di, door).map(it => (it.deal.terms.starts, it.deal.price, it.way))
      == [(thursday_at_two(), 20.00, :joining)]
    expect book(ed, fence) != scene.visit_id
  })
}

test "someone who confirms the old time is refused, and is then shown the new one" with test_tabs {
  play(() => {
    scene = visit_for_three()
    _ = quoted_job(scene.di, scene.sam, "Door", 20, tuesday(fee: 40.01))
    scene.propose()
    say_yes(scene, [scene.ann, scene.bo])
    tab = scene.di.open_tab("/")
    tab.click("Join the visit: Door")
    expect tab.has_text(css("dialog"), "It's on {tuesday_slot}.")
    if each(false, true) {
      say_yes(scene, [scene.cy])
      wait(5s)
      tab.click("Confirm")
      expect tab.screen().contains("changed")
    } else {
      tab.set_network(:late_request(2s))
      tab.click("Confirm")
      say_yes(scene, [scene.cy])
      expect becomes_true(10s, () => tab.is_visible("That visit is no longer on offer."))
    }

    wait(10s)
    expect totals(scene.sam, scene.visit_id) == [43.34, 28.34, 25.33]
    tab.click("Join the visit: Door")
    expect tab.has_text(css("dialog"), "It's on {thursday_slot}.")
  })
}

test "a helper moves a visit without a household, which may then join it again" with test_tabs {
  play(() => {
    scene = visit_for_three()
    scene.propose()
    tab = scene.sam.open_tab("/visits/{scene.visit_id}")
    if each(false, true) { scene.ann.send(scene.replying(:no)) }
    wait(5s)
    expect not tab.is_visible("Move the visit")
    say_yes(scene, [scene.bo, scene.cy])
    wait(5s)
    tab.click("Move the visit")
    expect tab.is_visible("Move this visit to {thursday_slot}?")
    expect tab.is_visible(
      "Coming along: Bo's house, Cy's house. Staying behind: Ann's house. Your new total is $67.01."
    )
    tab.click("Move it")
    expect tab.texts(css(".bill .total")) == ["Total $35.01", "Total $32.00"]
    expect tab.is_visible("$67.01 in all") and not tab.screen().contains("Ask for Ann.")

    expect scene.ann.send(Server.ledger.spending()).is_empty()
    expect scene.ann.send(Server.jobs.one(scene.gate)).appointment is none
    expect choices_for(scene.ann, scene.gate).map(it => (it.deal.terms.starts, it.share))
      == [(thursday_at_two(), 13.33)]
    expect book(scene.ann, scene.gate) == scene.visit_id
    expect scene.seen_by(scene.ann).sharers.map(it => "{it.name} {it.share}")
      == ["Bo's house 13.34", "Cy's house 13.34", "Ann's house 13.33"]
  })
}

test "a helper is refused if anything changes while they confirm a move" with test_tabs {
  play(() => {
    scene = visit_for_three()
    scene.propose()
    say_yes(scene, [scene.ann])
    tab = scene.sam.open_tab("/visits/{scene.visit_id}")
    tab.click("Move the visit")
    expect tab.has_text(css("dialog"), "Coming along: Ann's house. Staying")
    match each("coming", "staying", "total") {
      "coming" => say_yes(scene, [scene.bo])
      "staying" => _ = book(scene.di, quoted_job(scene.di, scene.sam, "Door", 20, none))
      else => _ = book(scene.ann, quoted_job(scene.ann, scene.sam, "Lamp", 9, none))
    }

    wait(5s)
    tab.click("Move it")
    expect tab.screen().contains("Who comes along, or your total, has changed.")
    expect starts_of(scene) == tuesday().starts
  })
}

test "a yes that was cleared or taken back lets nobody move the visit" {
  play(() => {
    scene = visit_for_three()
    scene.propose()
    say_yes(scene, [scene.ann])
    stale = scene.moving()
    scene.ann.send(scene.replying(:no))
    expect scene.sam.send(stale) fails e and e.message == "No household has said yes."

    say_yes(scene, [scene.ann])
    scene.propose(thursday_at_two() + 24h)
    expect scene.seen_by(scene.sam).possible_move is none
    say_yes(scene, [scene.ann], thursday_at_two() + 24h)
    expect scene.sam.send(stale) fails e and e.message == "That time is no longer proposed."
  })
}

test "a newcomer is waited for, and their leaving doesn't move the visit" {
  play(() => {
    scene = visit_for_three()
    scene.propose()
    say_yes(scene, [scene.ann, scene.bo])
    door = quoted_job(scene.di, scene.sam, "Door", 20, none)
    _ = book(scene.di, door)
    say_yes(scene, [scene.cy])
    scene.di.send(Server.canceling.take_off(scene.visit_id, door))
    expect starts_of(scene) == tuesday().starts
    scene.sam.send(scene.moving())
    expect starts_of(scene) == thursday_at_two()
      and totals(scene.sam, scene.visit_id) == [43.34, 28.34, 25.33]
  })
}

test "a visit that starts before it's moved goes ahead with everyone" {
  play(() => {
    scene = visit_for_three()
    scene.propose()
    say_yes(scene, [scene.ann])
    late = scene.moving()
    wait(tuesday().starts - Clock.now())
    expect scene.sam.send(late) fails e and e.message == "That time is no longer proposed."
    expect scene.seen_by(scene.sam).stage is :under_way
      and totals(scene.sam, scene.visit_id) == [43.34, 28.34, 25.33]
  })
}

test "a household that says no as the helper moves the visit is either moved or heard" {
  play(() => {
    scene = visit_for_three()
    scene.propose()
    say_yes(scene, [scene.ann, scene.bo])
    both = [scene.sam.new_call(scene.moving()), scene.bo.new_call(scene.replying(:no))]
    replies = simulate(only: [], () => tasks.map_index(2, i => both[i].send()))
    expect replies.count(reply => reply.status() == 200) == 1
    expect (starts_of(scene) == thursday_at_two()) == (replies[0].status() == 200)
  })
}

test "three households that say yes together move the visit" {
  play(() => {
    scene = visit_for_three()
    scene.propose()
    all = [scene.ann, scene.bo, scene.cy].map(person => person.new_call(scene.replying(:yes)))
    replies = simulate(only: [], () => tasks.map_index(3, i => all[i].send()))
    expect replies.all(reply => reply.status() == 200)
    expect starts_of(scene) == thursday_at_two()
      and totals(scene.sam, scene.visit_id) == [43.34, 28.34, 25.33]
  })
}
