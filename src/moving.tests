// What happens when a visit moves. proposals.tests has what comes before that.
import tasks
import test_tabs { css }
import server/scenarios { TestClient, becomes_true, wait }
import ../share/money { Usd }
import ./bills
import ./canceling
import ./jobs
import ./ledger
import ./main { play }
import ./proposals { RainyDay, rainy_day }
import ./settling
import ./testing/cast { new_resident, signed_in }
import ./testing/dates { thursday, thursday_slot, tuesday, tuesday_slot }
import ./testing/steps { book, choices_for, quoted_job }

with scenarios

fn say_yes(day: RainyDay, people: [TestClient], starts: Moment = thursday()) {
  for person in people { person.send(day.answering(:yes, starts)) }
}

fn starts_of(day: RainyDay) -> Moment { day.seen_by(day.sam).terms.starts }

fn totals(day: RainyDay) -> List<Usd> {
  day.sam.send(Server.bills.on_visit(day.visit_id)).map(bill => bill.total)
}

test "the last yes moves the visit, and every rule then goes by its new time" with test_tabs {
  play(() => {
    day = rainy_day()
    day.propose()
    day.bo.send(day.answering(:no))
    say_yes(day, [day.ann, day.bo])
    expect starts_of(day) == tuesday().starts
    say_yes(day, [day.cy])
    expect totals(day) == [43.34, 28.34, 25.33]
    tab = day.bo.open_tab("/visits/{day.visit_id}")
    expect tab.has_text(css("hgroup"), thursday_slot) and tab.count(css(".proposal")) == 0
    expect tab.is_visible("Around 2:30\u{a0}PM")
    tab.close()

    wait(tuesday().starts + 30m - Clock.now())
    expect day.sam.send(Server.settling.record(day.visit_id, day.gate, true)) fails e
      and e.message == "The visit hasn't started yet."
    day.bo.send(Server.canceling.take_off(day.visit_id, day.tap))

    wait(thursday() + 2h + 24h * 30 - 1m - Clock.now())
    (sam, looking) = (signed_in("Sam"), Server.bills.on_visit(day.visit_id))
    expect sam.send(looking)[0].contact.address == "12 Elm Street"
    wait(1m)
    expect sam.send(looking)[0].contact.address == ""
  })
}

test "a visit can be moved again, even to a time that overlaps its own" {
  play(() => {
    day = rainy_day()
    for starts in [thursday(), thursday() - 1h, tuesday().starts] {
      day.propose(starts)
      say_yes(day, [day.cy, day.bo], starts)
      expect starts_of(day) != starts
      say_yes(day, [day.ann], starts)
      expect starts_of(day) == starts and totals(day) == [43.34, 28.34, 25.33]
    }
  })
}

test "a move ends just the helper's offers that overlap the old time, and keeps their quotes" {
  play(() => {
    (day, ed) = (rainy_day(), new_resident("Ed", "Ash Street"))
    door = quoted_job(day.di, day.sam, "Door", 20, tuesday(fee: 40.01))
    fence = quoted_job(ed, day.sam, "Fence", 30, tuesday().at(tuesday().ends()))
    day.propose()
    say_yes(day, [day.ann, day.bo, day.cy])
    expect choices_for(day.di, door).map(it => (it.deal.terms.starts, it.deal.price, it.way))
      == [(thursday(), 20.00, :joining)]
    expect book(ed, fence) != day.visit_id
  })
}

test "someone who confirms the old time is refused, and is then shown the new one" with test_tabs {
  play(() => {
    day = rainy_day()
    _ = quoted_job(day.di, day.sam, "Door", 20, tuesday(fee: 40.01))
    day.propose()
    say_yes(day, [day.ann, day.bo])
    tab = day.di.open_tab("/")
    tab.click("Join the visit: Door")
    expect tab.has_text(css("dialog"), "It's on {tuesday_slot}.")
    if each(false, true) {
      say_yes(day, [day.cy])
      wait(5s)
      tab.click("Confirm")
      expect tab.screen().contains("changed")
    } else {
      tab.set_network(:late_request(2s))
      tab.click("Confirm")
      say_yes(day, [day.cy])
      expect becomes_true(10s, () => tab.is_visible("That visit is no longer on offer."))
    }

    wait(10s)
    expect totals(day) == [43.34, 28.34, 25.33]
    tab.click("Join the visit: Door")
    expect tab.has_text(css("dialog"), "It's on {thursday_slot}.")
  })
}

test "a helper moves a visit without a household, which may then join it again" with test_tabs {
  play(() => {
    day = rainy_day()
    day.propose()
    tab = day.sam.open_tab("/visits/{day.visit_id}")
    if each(false, true) { day.ann.send(day.answering(:no)) }
    wait(5s)
    expect not tab.is_visible("Move the visit")
    say_yes(day, [day.bo, day.cy])
    wait(5s)
    tab.click("Move the visit")
    expect tab.is_visible("Move this visit to {thursday_slot}?")
    expect tab.is_visible(
      "Coming along: Bo's house, Cy's house. Staying behind: Ann's house. Your new total is $67.01."
    )
    tab.click("Move it")
    expect tab.texts(css(".bill .total")) == ["Total $35.01", "Total $32.00"]
    expect tab.is_visible("$67.01 in all") and not tab.screen().contains("Ask for Ann.")

    expect day.ann.send(Server.ledger.spending()).is_empty()
    expect day.ann.send(Server.jobs.one(day.gate)).appointment is none
    expect choices_for(day.ann, day.gate).map(it => (it.deal.terms.starts, it.share))
      == [(thursday(), 13.33)]
    expect book(day.ann, day.gate) == day.visit_id
    expect day.seen_by(day.ann).sharers.map(it => "{it.name} {it.share}")
      == ["Bo's house 13.34", "Cy's house 13.34", "Ann's house 13.33"]
  })
}

test "a helper is refused if anything changes while they confirm a move" with test_tabs {
  play(() => {
    day = rainy_day()
    day.propose()
    say_yes(day, [day.ann])
    tab = day.sam.open_tab("/visits/{day.visit_id}")
    tab.click("Move the visit")
    expect tab.has_text(css("dialog"), "Coming along: Ann's house. Staying")
    match each("coming", "staying", "total") {
      "coming" => say_yes(day, [day.bo])
      "staying" => _ = book(day.di, quoted_job(day.di, day.sam, "Door", 20, none))
      else => _ = book(day.ann, quoted_job(day.ann, day.sam, "Lamp", 9, none))
    }

    wait(5s)
    tab.click("Move it")
    expect tab.screen().contains("Who comes along, or your total, has changed.")
    expect starts_of(day) == tuesday().starts
  })
}

test "a yes that was cleared or taken back lets nobody move the visit" {
  play(() => {
    day = rainy_day()
    day.propose()
    say_yes(day, [day.ann])
    stale = day.moving()
    day.ann.send(day.answering(:no))
    expect day.sam.send(stale) fails e and e.message == "No household has said yes."

    say_yes(day, [day.ann])
    day.propose(thursday() + 24h)
    expect day.seen_by(day.sam).possible_move is none
    say_yes(day, [day.ann], thursday() + 24h)
    expect day.sam.send(stale) fails e and e.message == "That time is no longer proposed."
  })
}

test "a newcomer is waited for, and their leaving doesn't move the visit" {
  play(() => {
    day = rainy_day()
    day.propose()
    say_yes(day, [day.ann, day.bo])
    door = quoted_job(day.di, day.sam, "Door", 20, none)
    _ = book(day.di, door)
    say_yes(day, [day.cy])
    day.di.send(Server.canceling.take_off(day.visit_id, door))
    expect starts_of(day) == tuesday().starts
    day.sam.send(day.moving())
    expect starts_of(day) == thursday() and totals(day) == [43.34, 28.34, 25.33]
  })
}

test "a visit that starts before it's moved goes ahead with everyone" {
  play(() => {
    day = rainy_day()
    day.propose()
    say_yes(day, [day.ann])
    late = day.moving()
    wait(tuesday().starts - Clock.now())
    expect day.sam.send(late) fails e and e.message == "That time is no longer proposed."
    expect day.seen_by(day.sam).stage is :under_way and totals(day) == [43.34, 28.34, 25.33]
  })
}

test "a household that says no as the helper moves the visit is either moved or heard" {
  play(() => {
    day = rainy_day()
    day.propose()
    say_yes(day, [day.ann, day.bo])
    both = [day.sam.new_call(day.moving()), day.bo.new_call(day.answering(:no))]
    replies = simulate(only: [], () => tasks.map_index(2, i => both[i].send()))
    expect replies.count(reply => reply.status() == 200) == 1
    expect (starts_of(day) == thursday()) == (replies[0].status() == 200)
  })
}

test "three households that say yes together move the visit" {
  play(() => {
    day = rainy_day()
    day.propose()
    all = [day.ann, day.bo, day.cy].map(person => person.new_call(day.answering(:yes)))
    replies = simulate(only: [], () => tasks.map_index(3, i => all[i].send()))
    expect replies.all(reply => reply.status() == 200)
    expect starts_of(day) == thursday() and totals(day) == [43.34, 28.34, 25.33]
  })
}
