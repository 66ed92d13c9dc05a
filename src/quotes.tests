import calls { Edit }
import test_tabs { BrowserTab, css }
import time
import server/scenarios { TestClient, becomes_true, wait }
import ../share/money { Price }
import ../share/terms { Minutes, Terms }
import ./booking { book, choices_for, quoted_job }
import ./helpers { new_helper }
import ./households { new_resident }
import ./jobs { post_job }
import ./main { play }
import ./board
import ./answers

with scenarios

// A scene starts on Monday morning, so this visit is a day away.
pub fn tuesday(fee: Price = 40.00) -> Terms {
  Terms { starts: time.parse("2027-03-02T10:00:00Z") else never, length: 120, fee }
}

pub fn request_for(helper: TestClient, job_id: Str) -> Seen<Request> {
  job = helper.send(Server.board.listing(job_id)).job
  Seen.of(Request { job_id, details: job.details, quote: job.quote })
}

pub fn send_quote(
  helper: TestClient,
  job_id: Str,
  price: Price,
  minutes: Minutes,
  offer: Terms? = tuesday(),
) {
  helper.send(Server.quotes.send(request_for(helper, job_id), Quote { price, minutes, offer }))
}

test "a helper quotes, changes the price and withdraws, and the resident sees each" with test_tabs {
  play(() => {
    (ann, sam) = (new_resident("Ann"), new_helper("Sam"))
    gate = post_job(ann, "Fix the gate")
    (anns, sams) = (ann.open_tab("/jobs/{gate}"), sam.open_tab("/work"))
    sams.click("Fix the gate")
    sams.type("Price ($)", "35.50")
    sams.type("Minutes needed", "45")
    sams.type("Arriving", "2027-03-02T10:00")
    sams.type("Minutes you can stay", "30")
    sams.type("Call-out fee ($)", "40")
    sams.click("Send quote")
    expect sams.is_visible("The visit has to be at least as long as the job.")
    sams.type("Minutes you can stay", "120")
    sams.click("Send quote")
    expect sams.is_visible("Quoted $35.50")
    expect becomes_true(5s, () => anns.texts(css(".figure")) == ["$35.50 45 min", "$75.50"])

    sams.click("Fix the gate")
    sams.type("Price ($)", "30")
    sams.click("Update quote")
    expect request_for(sam, gate).value.quote
      == Quote { price: 30.00, minutes: 45, offer: tuesday() }

    sams.click("Fix the gate")
    sams.click("Withdraw")
    expect becomes_true(5s, () => anns.is_visible("No quotes yet"))
  })
}

test "a visit can't be offered in the past, or years away" {
  play(() => {
    (gate, sam) = (post_job(new_resident("Ann"), "Gate"), new_helper("Sam"))
    offer = Terms { ..tuesday(), starts: tuesday().starts + each(-26h, 24h * 365) }
    expect send_quote(sam, gate, 30.00, 45, offer) fails e
      and e.message == "Choose a time in the coming year."
  })
}

test "editing a job clears its quotes, and refuses one that was written for the old job" {
  play(() => {
    (ann, sam) = (new_resident("Ann"), new_helper("Sam"))
    (gate, was) = (post_job(ann, "Gate"), JobDetails { title: "Gate" })
    unquoted = request_for(sam, gate)
    send_quote(sam, gate, 30.00, 45)
    _ = ann.send(Server.jobs.update(gate, Edit.of(was, was)))
    expect ann.send(Server.answers.on_job(gate)).size == 1

    _ = ann.send(Server.jobs.update(gate, Edit.of(was, JobDetails { title: "A whole new fence" })))
    expect ann.send(Server.answers.on_job(gate)).is_empty()
    late = Server.quotes.send(unquoted, Quote { price: 30.00, minutes: 45, offer: none })
    expect sam.send(late) fails e and e.code == "changed_elsewhere"
  })
}

test "a neighbor can't quote for a job, or read its quotes" {
  play(() => {
    (gate, bo) = (post_job(new_resident("Ann"), "Gate"), new_resident("Bo"))
    quoting = Server.quotes.send(request_for(new_helper("Sam"), gate), Quote {
      price: 1.00,
      minutes: 1,
      offer: none,
    })

    expect bo.send(quoting) fails e and e.kind is :forbidden
    expect bo.send(Server.answers.on_job(gate)) fails e and e.kind is :not_found
  })
}

test "a job's quotes are listed cheapest first" with test_tabs {
  play(() => {
    ann = new_resident("Ann")
    gate = post_job(ann, "Gate")
    send_quote(new_helper("Sam"), gate, 30.00, 20, none)
    send_quote(new_helper("Tess"), gate, 9.00, 75, none)
    expect ann.open_tab("/jobs/{gate}").texts(css(".figure"))
      == ["$9.00 1 hr 15 min", "$30.00 20 min"]
  })
}

data OpenForm {
  ann: TestClient,
  bo: TestClient,
  sam: TestClient,
  gate: Text,
  tap: Text,
  tab: BrowserTab,
}

// Sam has offered Ann March 2 for a $60 fee, and Cy March 9 for $10. He opens Bo's job, and types
// his price and minutes.
fn open_form() -> OpenForm {
  (ann, bo, sam) = (new_resident("Ann"), new_resident("Bo"), new_helper("Sam"))
  gate = quoted_job(ann, sam, "Gate", 30, tuesday(60.00))
  next_week = tuesday(10.00).at(tuesday().starts + 24h * 7)
  _ = quoted_job(new_resident("Cy"), sam, "Shelf", 12, next_week)
  tap = post_job(bo, "Tap")
  tab = sam.open_tab("/work/{tap}")
  tab.type("Price ($)", "15.00")
  tab.type("Minutes needed", "15")
  OpenForm { ann, bo, sam, gate, tap, tab }
}

fn offered(tab: BrowserTab) -> List<Text> {
  ["Arriving", "Minutes you can stay", "Call-out fee ($)"].map(label => tab.value(label))
}

test "an open form keeps its offer when the job that it came from is booked or removed"
    with test_tabs {
  play(() => {
    OpenForm { ann, bo, gate, tap, tab, .. } = open_form()
    is_booked = each(true, false)
    if is_booked {
      _ = book(ann, gate)
    } else {
      ann.send(Server.jobs.remove(gate, Seen.of(JobDetails { title: "Gate" })))
    }

    wait(5s)
    expect offered(tab) == ["2027-03-02T10:00", "120", "60.00"]
    tab.click("Send quote")
    [choice] = choices_for(bo, tap) else panic("Bo should have one choice")
    expect choice.deal.terms == tuesday(60.00)
    expect (choice.way, choice.deal.price + choice.share)
      == if is_booked { (:joining, 45.00) } else { (:starting, 75.00) }
  })
}

test "a form whose offer now clashes with a visit is refused, and stays as it was" with test_tabs {
  play(() => {
    OpenForm { ann, bo, gate, tap, tab, .. } = open_form()
    tab.type("Minutes you can stay", "180")
    _ = book(ann, gate)
    wait(5s)
    tab.click("Send quote")
    expect tab.is_visible("You already have a visit at that time.")
    expect offered(tab) == ["2027-03-02T10:00", "180", "60.00"]
    expect bo.send(Server.answers.on_job(tap)).is_empty()
  })
}
