import calls { ExportCall }
import tasks
import test_tabs { css }
import server/scenarios { TestClient, kill, start, wait }
import ../share/money { Price }
import ../share/terms { Terms }
import ./main { play }
import ./testing/cast { new_helper, new_housemate, new_resident, signed_in }
import ./testing/dates { thursday, thursday_slot, tuesday, tuesday_slot }
import ./testing/steps { accepting, book, calling_off, choices_for, quoted_job, send_quote }
import ./visits { SharedVisit }

with scenarios

pub data RainyDay {
  ann: TestClient,
  bo: TestClient,
  cy: TestClient,
  di: TestClient,
  sam: TestClient,
  visit_id: Text,
  gate: Text,
  tap: Text,
}

// On Sam's visit on Tuesday, Ann books her gate for $30, Bo his tap for $15 and Cy a shelf for $12.
// Each job takes a minute for each dollar. Di is their neighbor.
pub fn rainy_day(fee: Price = 40.01) -> RainyDay {
  [ann, bo, cy, di] = ["Ann", "Bo", "Cy", "Di"].map(name => new_resident(name)) else never
  sam = new_helper("Sam")
  gate = quoted_job(ann, sam, "Gate", 30, tuesday(fee))
  (tap, shelf) = (quoted_job(bo, sam, "Tap", 15, none), quoted_job(cy, sam, "Shelf", 12, none))
  visit_id = book(ann, gate)
  _ = (book(bo, tap), book(cy, shelf))
  RainyDay { ann, bo, cy, di, sam, visit_id, gate, tap }
}

// `texts` reads every kind of space as a plain one.
const proposal_note = "Sam proposes moving to Thu, Mar 4, 2:00 PM – 4:00 PM."
const not_proposed = "That time is no longer proposed."

pub fn RainyDay.proposing(self, starts: Moment = thursday()) -> ExportCall<()> {
  Server.proposals.propose(@visit_id, starts)
}

pub fn RainyDay.propose(self, starts: Moment = thursday()) { @sam.send(@proposing(starts)) }

pub fn RainyDay.withdrawing(self) -> ExportCall<()> {
  Server.proposals.withdraw(@visit_id, thursday())
}

pub fn RainyDay.answering(self, reply: YesOrNo, starts: Moment = thursday()) -> ExportCall<()> {
  Server.proposals.answer(@visit_id, Seen.of(starts), reply)
}

// Returns the call for the move that Sam is shown now, which can be sent later.
pub fn RainyDay.moving(self) -> ExportCall<()> {
  Server.proposals.move(Seen.of(@seen_by(@sam).possible_move else panic("nobody has said yes")))
}

fn RainyDay.replies_seen_by(self, person: TestClient) -> List<YesOrNo?> {
  @seen_by(person).sharers.map(sharer => sharer.reply)
}

pub fn RainyDay.seen_by(self, person: TestClient) -> SharedVisit {
  person.send(Server.visits.one(@visit_id))
}

// Returns the id of another visit of Sam's, on Thursday at 4:00 PM.
fn RainyDay.book_oak_street(self) -> Text {
  (flo, terms) = (new_resident("Flo", "Oak Street"), tuesday().at(thursday() + 2h))
  book(flo, quoted_job(flo, @sam, "Roof", 30, terms))
}

test "a helper proposes a time and withdraws it, and the street sees both" with test_tabs {
  play(() => {
    day = rainy_day()
    (sams, dis) = (day.sam.open_tab("/visits/{day.visit_id}"), day.di.open_tab("/"))
    sams.click("Propose a new time")
    sams.type("New start", "2027-03-02T10:00")
    sams.click("Propose")
    expect sams.is_visible("The visit is already at that time.")
    sams.type("New start", "2027-03-04T14:00")
    sams.click("Propose")
    expect sams.is_visible("Proposed: {thursday_slot}")
    expect sams.is_visible("Unless it moves, the visit stays on {tuesday_slot}.")
    wait(5s)
    expect dis.texts(css(".proposal")) == [proposal_note]

    sams.click("Withdraw the proposal")
    wait(5s)
    expect sams.count(css(".proposal")) == 0 and dis.count(css(".proposal")) == 0
  })
}

test "a proposal is for another time in the coming year, and may overlap only its own visit" {
  play(() => {
    day = rainy_day()
    _ = day.book_oak_street()
    for (starts, refusal) in [
      (thursday() + 1m, "You already have a visit at that time."),
      (tuesday().starts, "The visit is already at that time."),
      (Clock.now() - 24h, "Choose a time in the coming year."),
      (Clock.now() + 24h * 366, "Choose a time in the coming year."),
    ] {
      expect day.propose(starts) fails e and e.message == refusal
    }

    for starts in [tuesday().starts + 1h, thursday()] {
      day.propose(starts)
      expect day.seen_by(day.di).proposal == Terms { starts, length: 120, fee: 40.01 }
      expect day.seen_by(day.di).terms == tuesday(fee: 40.01)
    }
  })
}

test "only the visit's helper proposes, withdraws or moves" {
  play(() => {
    day = rainy_day()
    day.propose()
    day.ann.send(day.answering(:yes))
    (admin, tess) = (signed_in("admin"), new_helper("Tess"))
    for call in [day.proposing(thursday() + 24h), day.withdrawing(), day.moving()] {
      expect day.ann.send(call) fails e and e.kind is :forbidden
      expect admin.send(call) fails e and e.kind is :not_found
      expect tess.send(call) fails e and e.kind is :not_found
    }
  })
}

test "a proposal ends when the visit starts or is off, and there can't then be another" {
  play(() => {
    day = rainy_day()
    day.propose()
    if each(false, true) {
      day.sam.send(calling_off(day.sam, day.visit_id))
    } else {
      wait(tuesday().starts - Clock.now())
    }

    expect day.seen_by(day.ann).proposal is none
    expect day.sam.send(day.withdrawing()) fails e and e.message == not_proposed
    expect day.ann.send(day.answering(:yes)) fails e and e.message == not_proposed
    expect day.propose() fails e
      and e.message == "A visit can't be moved once it has started, or is off."
  })
}

test "a proposal for an earlier time ends when that comes, and leaves the visit where it was" {
  play(() => {
    (day, monday) = (rainy_day(), tuesday().starts - 24h)
    day.propose(monday)
    wait(monday - 1s - Clock.now())
    expect day.seen_by(day.ann).proposal?.starts == monday
    wait(1s)
    seen = day.seen_by(day.ann)
    expect seen.proposal is none and seen.stage is :upcoming and seen.terms == tuesday(fee: 40.01)
  })
}

// Sam has offered Ed, on Ash Street, a visit on Thursday from 1:00 to 3:00 PM for this job.
fn RainyDay.offer_to_ed(self) -> (TestClient, Text) {
  ed = new_resident("Ed", "Ash Street")
  fence = quoted_job(ed, @sam, "Fence", 30, tuesday().at(thursday() - 1h))
  (ed, fence)
}

test "an offer over a proposed time is neither shown nor accepted, until the proposal ends" {
  play(() => {
    day = rainy_day()
    (ed, fence) = day.offer_to_ed()
    booking_ed = accepting(ed, fence)
    day.propose()
    expect choices_for(ed, fence).is_empty()
    expect ed.send(booking_ed) fails e
      and e.message == "That helper is holding that time for another visit."

    match each("withdrawn", "replaced", "called off", "started") {
      "withdrawn" => day.sam.send(day.withdrawing())
      "replaced" => day.propose(thursday() + 1h)
      "called off" => day.sam.send(calling_off(day.sam, day.visit_id))
      else => wait(tuesday().starts - Clock.now())
    }

    expect book(ed, fence) != day.visit_id
  })
}

test "a proposed time can't be offered, or proposed for another visit" {
  play(() => {
    (day, held) = (rainy_day(), "You've proposed moving a visit to that time.")
    (oak_visit, door) = (day.book_oak_street(), quoted_job(day.di, day.sam, "Door", 20, none))
    day.propose()
    for starts in [thursday(), thursday() - 119m] {
      expect send_quote(day.sam, door, 20.00, 20, tuesday(fee: 40.01).at(starts)) fails e
        and e.message == held
      expect day.sam.send(Server.proposals.propose(oak_visit, starts)) fails e and e.message == held
    }

    send_quote(day.sam, door, 20.00, 20, tuesday().at(thursday() - 2h))
    day.sam.send(Server.proposals.propose(oak_visit, thursday() - 2h))
  })
}

test "a visit can still be offered and joined while its own proposal overlaps it" {
  play(() => {
    day = rainy_day()
    day.propose(tuesday().starts + 1h)
    expect book(day.di, quoted_job(day.di, day.sam, "Door", 20, tuesday(fee: 40.01)))
      == day.visit_id
  })
}

test "of a booking and a proposal that overlap and are sent together, exactly one works" {
  play(() => {
    day = rainy_day()
    (ed, fence) = day.offer_to_ed()
    both = [ed.new_call(accepting(ed, fence)), day.sam.new_call(day.proposing())]
    replies = simulate(only: [], () => tasks.map_index(2, i => both[i].send()))
    expect replies.count(reply => reply.status() == 200) == 1
    expect (day.seen_by(day.ann).proposal is none) == (replies[0].status() == 200)
  })
}

test "a neighbor is shown the proposal before they confirm joining" with test_tabs {
  play(() => {
    day = rainy_day()
    day.propose()
    tab = day.di.open_tab("/jobs/{quoted_job(day.di, day.sam, "Door", 20, none)}")
    tab.click("Join the visit: {tuesday_slot}")
    expect tab.has_text(css("dialog"), "It's on {tuesday_slot}.")
    expect tab.has_text(css("dialog"), "The helper proposes moving it to {thursday_slot}.")
    tab.click("Confirm")
    expect tab.is_visible("Proposed: {thursday_slot}")
    expect tab.texts(css(".bill .amount"))
      == ["Door $20.00", "Share of the call-out fee $10.00", "Total $30.00"]
  })
}

test "nobody joins a visit with a proposal that they weren't shown" {
  play(() => {
    day = rainy_day()
    door = quoted_job(day.di, day.sam, "Door", 20, none)
    if each(false, true) { day.propose(thursday() + 24h) }
    stale = accepting(day.di, door)
    day.propose()
    expect day.di.send(stale) fails e and e.code == "changed_elsewhere"
    expect book(day.di, door) == day.visit_id
  })
}

test "a household answers, is warned of its share, and may change its mind" with test_tabs {
  play(() => {
    day = rainy_day()
    day.propose()
    [anns, als, sams, dis] = [
      copy day.ann,
      new_housemate(day.ann, "Al"),
      copy day.sam,
      copy day.di,
    ].map(person => person.open_tab("/visits/{day.visit_id}")) else never
    expect anns.has_text(css(".proposal"), "your share of the fee rises if neighbors stay behind")
    anns.click("No")
    day.bo.send(day.answering(:yes))
    wait(5s)
    expect als.texts(css("[aria-pressed=true]")) == ["No"]
    expect sams.texts(css(".replies li"))
      == ["Ann's house Said no", "Bo's house Said yes", "Cy's house No answer yet"]

    als.click("Yes")
    wait(5s)
    expect anns.texts(css("[aria-pressed=true]")) == ["Yes"]
    expect sams.texts(css(".replies li"))[0] == "Ann's house Said yes"
    expect dis.is_visible("Proposed: {thursday_slot}") and dis.count(css(".proposal button")) == 0
  })
}

test "an answer outlasts a restart, and only its household and the helper see it" {
  play(() => {
    day = rainy_day()
    day.propose()
    day.ann.send(day.answering(:no))
    expect day.di.send(day.answering(:yes)) fails e
      and e.message == "Your household isn't on this visit."
    expect day.sam.send(day.answering(:yes)) fails e and e.kind is :forbidden
    kill()
    start([])
    expect day.seen_by(day.di).proposal?.starts == thursday()
    expect day.replies_seen_by(each(day.ann, day.sam)) == [some(:no), none, none]
    expect day.replies_seen_by(each(day.bo, day.di)) == [none, none, none]
  })
}

test "proposing again clears the answers, and refuses one to the time before" {
  play(() => {
    (day, friday) = (rainy_day(), thursday() + 24h)
    day.propose()
    for _ in 0..2 {
      day.ann.send(day.answering(:yes, day.seen_by(day.ann).proposal?.starts else never))
      day.propose(friday)
      expect day.replies_seen_by(day.sam) == [none, none, none]
    }

    expect day.bo.send(day.answering(:yes)) fails e and e.message == not_proposed
    expect day.sam.send(day.withdrawing()) fails e and e.message == not_proposed
  })
}

test "a household that rejoins has no answer, and one that adds a job keeps its own" {
  play(() => {
    day = rainy_day()
    day.propose()
    for person in [copy day.ann, copy day.bo] { person.send(day.answering(:yes)) }
    day.ann.send(Server.canceling.take_off(day.visit_id, day.gate))
    _ = (book(day.ann, day.gate), book(day.bo, quoted_job(day.bo, day.sam, "Lamp", 9, none)))
    expect day.replies_seen_by(day.sam) == [some(:yes), none, none]
  })
}

test "a household sees that its answer is wanted, and the helper how many said yes" with test_tabs {
  play(() => {
    (day, wanted) = (rainy_day(), "Your answer is wanted")
    anns = ["/", "/jobs", "/jobs/{day.gate}"].map(path => day.ann.open_tab(path))
    (sams, dis) = (day.sam.open_tab("/schedule"), day.di.open_tab("/"))
    expect not anns.any(tab => tab.is_visible(wanted))
    day.propose()
    day.bo.send(day.answering(:yes))
    wait(5s)
    expect anns.all(tab => tab.is_visible(wanted))
      and anns[2].is_visible("Proposed: {thursday_slot}")

    reply = each(YesOrNo.yes, :no)
    day.ann.send(day.answering(reply))
    wait(5s)
    expect not anns.any(tab => tab.is_visible(wanted))
    expect sams.texts(css(".proposal strong"))
      == ["{if reply is :yes { 2 } else { 1 }} of 3 said yes."]
    expect dis.texts(css(".proposal")) == [proposal_note]
  })
}
