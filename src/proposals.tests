import tasks
import test_tabs { css }
import server/scenarios { TestClient, kill, start, wait }
import ../share/terms { Terms }
import ./canceling
import ./main { play }
import ./testing/cast { new_helper, new_housemate, new_resident, signed_in }
import ./testing/dates { thursday_at_two, thursday_slot, tuesday, tuesday_slot }
import ./testing/scene { Scene, visit_for_three }
import ./testing/steps { accepting, book, calling_off, choices_for, quoted_job, send_quote }

with scenarios

// `texts` reads every kind of space as a plain one.
const proposal_note = "Sam proposes moving to Thu, Mar 4, 2:00 PM – 4:00 PM."
const not_proposed = "That time is no longer proposed."

fn replies_seen_by(scene: Scene, person: TestClient) -> List<YesOrNo?> {
  scene.seen_by(person).sharers.map(sharer => sharer.reply)
}

// Returns the id of another visit of Sam's, on Thursday at 4:00 PM.
fn book_oak_street(scene: Scene) -> Text {
  (flo, terms) = (new_resident("Flo", "Oak Street"), tuesday().at(thursday_at_two() + 2h))
  book(flo, quoted_job(flo, scene.sam, "Roof", 30, terms))
}

test "a helper proposes a time and withdraws it, and the street sees both" with test_tabs {
  play(() => {
    scene = visit_for_three()
    (sams, dis) = (scene.sam.open_tab("/visits/{scene.visit_id}"), scene.di.open_tab("/"))
    sams.click("Propose a new time")
    sams.type("New start", "2027-03-02T10:00")
    sams.click("Propose")
    expect sams.is_visible("The visit is already at that time.")
    sams.type("New start", "2027-03-04T14:00")
    sams.click("Propose")
    expect sams.is_visible("Proposed: {thursday_slot}")
    expect sams.is_visible("Unless it moves, the visit stays on {tuesday_slot}.")
    wait(5s)
    expect dis.texts(css(".proposal")) == [proposal_note]

    sams.click("Withdraw the proposal")
    wait(5s)
    expect sams.count(css(".proposal")) == 0 and dis.count(css(".proposal")) == 0
  })
}

test "a proposal is for another time in the coming year, and may overlap only its own visit" {
  play(() => {
    scene = visit_for_three()
    _ = book_oak_street(scene)
    for (starts, refusal) in [
      (thursday_at_two() + 1m, "You already have a visit at that time."),
      (tuesday().starts, "The visit is already at that time."),
      (Clock.now() - 24h, "Choose a time in the coming year."),
      (Clock.now() + 24h * 366, "Choose a time in the coming year."),
    ] {
      expect scene.propose(starts) fails e and e.message == refusal
    }

    for starts in [tuesday().starts + 1h, thursday_at_two()] {
      scene.propose(starts)
      expect scene.seen_by(scene.di).proposal == Terms { starts, length: 120, fee: 40.01 }
      expect scene.seen_by(scene.di).terms == tuesday(fee: 40.01)
    }
  })
}

test "only the visit's helper proposes, withdraws or moves" {
  play(() => {
    scene = visit_for_three()
    scene.propose()
    scene.ann.send(scene.replying(:yes))
    (admin, tess) = (signed_in("admin"), new_helper("Tess"))
    for call in [scene.proposing(thursday_at_two() + 24h), scene.withdrawing(), scene.moving()] {
      expect scene.ann.send(call) fails e and e.kind is :forbidden
      expect admin.send(call) fails e and e.kind is :not_found
      expect tess.send(call) fails e and e.kind is :not_found
    }
  })
}

test "a proposal ends when the visit starts or is off, and there can't then be another" {
  play(() => {
    scene = visit_for_three()
    scene.propose()
    if each(false, true) {
      scene.sam.send(calling_off(scene.sam, scene.visit_id))
    } else {
      wait(tuesday().starts - Clock.now())
    }

    expect scene.seen_by(scene.ann).proposal is none
    expect scene.sam.send(scene.withdrawing()) fails e and e.message == not_proposed
    expect scene.ann.send(scene.replying(:yes)) fails e and e.message == not_proposed
    expect scene.propose() fails e
      and e.message == "A visit can't be moved once it has started, or is off."
  })
}

test "a proposal for an earlier time ends when that comes, and leaves the visit where it was" {
  play(() => {
    (scene, monday) = (visit_for_three(), tuesday().starts - 24h)
    scene.propose(monday)
    wait(monday - 1s - Clock.now())
    expect scene.seen_by(scene.ann).proposal?.starts == monday
    wait(1s)
    seen = scene.seen_by(scene.ann)
    expect seen.proposal is none and seen.stage is :upcoming and seen.terms == tuesday(fee: 40.01)
  })
}

// Sam has offered Ed, on Ash Street, a visit on Thursday from 1:00 to 3:00 PM for this job.
fn offer_to_ed(scene: Scene) -> (TestClient, Text) {
  ed = new_resident("Ed", "Ash Street")
  fence = quoted_job(ed, scene.sam, "Fence", 30, tuesday().at(thursday_at_two() - 1h))
  (ed, fence)
}

test "an offer over a proposed time is neither shown nor accepted, until the proposal ends" {
  play(() => {
    scene = visit_for_three()
    (ed, fence) = offer_to_ed(scene)
    booking_ed = accepting(ed, fence)
    scene.propose()
    expect choices_for(ed, fence).is_empty()
    expect ed.send(booking_ed) fails e
      and e.message == "That helper is holding that time for another visit."

    match each("withdrawn", "replaced", "called off", "started") {
      "withdrawn" => scene.sam.send(scene.withdrawing())
      "replaced" => scene.propose(thursday_at_two() + 1h)
      "called off" => scene.sam.send(calling_off(scene.sam, scene.visit_id))
      else => wait(tuesday().starts - Clock.now())
    }

    expect book(ed, fence) != scene.visit_id
  })
}

test "a proposed time can't be offered, or proposed for another visit" {
  play(() => {
    (scene, held) = (visit_for_three(), "You've proposed moving a visit to that time.")
    (oak_visit, door) = (book_oak_street(scene), quoted_job(scene.di, scene.sam, "Door", 20, none))
    scene.propose()
    for starts in [thursday_at_two(), thursday_at_two() - 119m] {
      expect send_quote(scene.sam, door, 20.00, 20, tuesday(fee: 40.01).at(starts)) fails e
        and e.message == held
      expect scene.sam.send(Server.proposals.propose(oak_visit, starts)) fails e
        and e.message == held
    }

    send_quote(scene.sam, door, 20.00, 20, tuesday().at(thursday_at_two() - 2h))
    scene.sam.send(Server.proposals.propose(oak_visit, thursday_at_two() - 2h))
  })
}

test "a visit can still be offered and joined while its own proposal overlaps it" {
  play(() => {
    scene = visit_for_three()
    scene.propose(tuesday().starts + 1h)
    expect book(scene.di, quoted_job(scene.di, scene.sam, "Door", 20, tuesday(fee: 40.01)))
      == scene.visit_id
  })
}

test "of a booking and a proposal that overlap and are sent together, exactly one works" {
  play(() => {
    scene = visit_for_three()
    (ed, fence) = offer_to_ed(scene)
    both = [ed.new_call(accepting(ed, fence)), scene.sam.new_call(scene.proposing())]
    replies = simulate(only: [], () => tasks.map_index(2, i => both[i].send()))
    expect replies.count(reply => reply.status() == 200) == 1
    expect (scene.seen_by(scene.ann).proposal is none) == (replies[0].status() == 200)
  })
}

test "a neighbor is shown the proposal before they confirm joining" with test_tabs {
  play(() => {
    scene = visit_for_three()
    scene.propose()
    tab = scene.di.open_tab("/jobs/{quoted_job(scene.di, scene.sam, "Door", 20, none)}")
    tab.click("Join the visit: {tuesday_slot}")
    expect tab.has_text(css("dialog"), "It's on {tuesday_slot}.")
    expect tab.has_text(css("dialog"), "The helper proposes moving it to {thursday_slot}.")
    tab.click("Confirm")
    expect tab.is_visible("Proposed: {thursday_slot}")
    expect tab.texts(css(".bill .amount"))
      == ["Door $20.00", "Share of the call-out fee $10.00", "Total $30.00"]
  })
}

test "nobody joins a visit with a proposal that they weren't shown" {
  play(() => {
    scene = visit_for_three()
    door = quoted_job(scene.di, scene.sam, "Door", 20, none)
    if each(false, true) { scene.propose(thursday_at_two() + 24h) }
    stale = accepting(scene.di, door)
    scene.propose()
    expect scene.di.send(stale) fails e and e.code == "changed_elsewhere"
    expect book(scene.di, door) == scene.visit_id
  })
}

test "a household answers, is warned of its share, and may change its mind" with test_tabs {
  play(() => {
    scene = visit_for_three()
    scene.propose()
    [anns, als, sams, dis] = [
      copy scene.ann,
      new_housemate(scene.ann, "Al"),
      copy scene.sam,
      copy scene.di,
    ].map(person => person.open_tab("/visits/{scene.visit_id}")) else never
    expect anns.has_text(css(".proposal"), "your share of the fee rises if neighbors stay behind")
    anns.click("No")
    scene.bo.send(scene.replying(:yes))
    wait(5s)
    expect als.texts(css("[aria-pressed=true]")) == ["No"]
    expect sams.texts(css(".replies li"))
      == ["Ann's house Said no", "Bo's house Said yes", "Cy's house No answer yet"]

    als.click("Yes")
    wait(5s)
    expect anns.texts(css("[aria-pressed=true]")) == ["Yes"]
    expect sams.texts(css(".replies li"))[0] == "Ann's house Said yes"
    expect dis.is_visible("Proposed: {thursday_slot}") and dis.count(css(".proposal button")) == 0
  })
}

test "an answer outlasts a restart, and only its household and the helper see it" {
  play(() => {
    scene = visit_for_three()
    scene.propose()
    scene.ann.send(scene.replying(:no))
    expect scene.di.send(scene.replying(:yes)) fails e
      and e.message == "Your household isn't on this visit."
    expect scene.sam.send(scene.replying(:yes)) fails e and e.kind is :forbidden
    kill()
    start([])
    expect scene.seen_by(scene.di).proposal?.starts == thursday_at_two()
    expect replies_seen_by(scene, each(scene.ann, scene.sam)) == [some(:no), none, none]
    expect replies_seen_by(scene, each(scene.bo, scene.di)) == [none, none, none]
  })
}

test "proposing again clears the answers, and refuses one to the time before" {
  play(() => {
    (scene, friday) = (visit_for_three(), thursday_at_two() + 24h)
    scene.propose()
    for _ in 0..2 {
      scene.ann.send(scene.replying(:yes, scene.seen_by(scene.ann).proposal?.starts else never))
      scene.propose(friday)
      expect replies_seen_by(scene, scene.sam) == [none, none, none]
    }

    expect scene.bo.send(scene.replying(:yes)) fails e and e.message == not_proposed
    expect scene.sam.send(scene.withdrawing()) fails e and e.message == not_proposed
  })
}

test "a household that rejoins has no answer, and one that adds a job keeps its own" {
  play(() => {
    scene = visit_for_three()
    scene.propose()
    for person in [copy scene.ann, copy scene.bo] { person.send(scene.replying(:yes)) }
    scene.ann.send(Server.canceling.take_off(scene.visit_id, scene.gate))
    _ = (
      book(scene.ann, scene.gate),
      book(scene.bo, quoted_job(scene.bo, scene.sam, "Lamp", 9, none)),
    )
    expect replies_seen_by(scene, scene.sam) == [some(:yes), none, none]
  })
}

test "a household sees that its answer is wanted, and the helper how many said yes" with test_tabs {
  play(() => {
    (scene, wanted) = (visit_for_three(), "Your answer is wanted")
    anns = ["/", "/jobs", "/jobs/{scene.gate}"].map(path => scene.ann.open_tab(path))
    (sams, dis) = (scene.sam.open_tab("/schedule"), scene.di.open_tab("/"))
    expect not anns.any(tab => tab.is_visible(wanted))
    scene.propose()
    scene.bo.send(scene.replying(:yes))
    wait(5s)
    expect anns.all(tab => tab.is_visible(wanted))
      and anns[2].is_visible("Proposed: {thursday_slot}")

    reply = each(YesOrNo.yes, :no)
    scene.ann.send(scene.replying(reply))
    wait(5s)
    expect not anns.any(tab => tab.is_visible(wanted))
    expect sams.texts(css(".proposal strong"))
      == ["{if reply is :yes { 2 } else { 1 }} of 3 said yes."]
    expect dis.texts(css(".proposal")) == [proposal_note]
  })
}
