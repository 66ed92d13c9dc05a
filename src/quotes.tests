import calls { Edit }
import test_tabs { BrowserTab, css }
import time
import server/scenarios { TestClient, becomes_true, wait }
import ../share/money { Price, Usd }
import ../share/terms { Minutes, Terms }
import ./answers
import ./canceling
import ./jobs
import ./main { play }
import ./proposals
import ./testing/cast { new_helper, new_resident }
import ./testing/dates { thursday_at_two, tuesday }
import ./testing/scene { Scene, before_any_quote }
import ./testing/steps { book, choices_for, post_job, quoted_job, request_for, send_quote }

with scenarios

test "a helper quotes, changes the price and withdraws, and the resident sees each" with test_tabs {
  play(() => {
    (ann, sam) = (new_resident("Ann"), new_helper("Sam"))
    gate = post_job(ann, "Fix the gate")
    (anns, sams) = (ann.open_tab("/jobs/{gate}"), sam.open_tab("/work"))
    sams.click("Fix the gate")
    sams.type("Price ($)", "35.50")
    sams.type("Minutes needed", "45")
    sams.type("Arriving", "2027-03-02T10:00")
    sams.type("Minutes you can stay", "30")
    sams.type("Call-out fee ($)", "40")
    sams.click("Send quote")
    expect sams.is_visible("The visit has to be at least as long as the job.")
    sams.type("Minutes you can stay", "120")
    sams.click("Send quote")
    expect sams.is_visible("Quoted $35.50")
    expect becomes_true(5s, () => anns.texts(css(".figure")) == ["$35.50 45 min", "$75.50"])

    sams.click("Fix the gate")
    sams.type("Price ($)", "30")
    sams.click("Update quote")
    expect request_for(sam, gate).value.quote
      == Quote { price: 30.00, minutes: 45, offer: tuesday() }

    sams.click("Fix the gate")
    sams.click("Withdraw")
    expect becomes_true(5s, () => anns.is_visible("No quotes yet"))
  })
}

test "a visit can't be offered in the past, or years away" {
  play(() => {
    (gate, sam) = (post_job(new_resident("Ann"), "Gate"), new_helper("Sam"))
    offer = Terms { ..tuesday(), starts: tuesday().starts + each(-26h, 24h * 365) }
    expect send_quote(sam, gate, 30.00, 45, offer) fails e
      and e.message == "Choose a time in the coming year."
  })
}

test "editing a job clears its quotes, and refuses one that was written for the old job" {
  play(() => {
    (ann, sam) = (new_resident("Ann"), new_helper("Sam"))
    (gate, was) = (post_job(ann, "Gate"), JobDetails { title: "Gate" })
    unquoted = request_for(sam, gate)
    send_quote(sam, gate, 30.00, 45)
    _ = ann.send(Server.jobs.update(gate, Edit.of(was, was)))
    expect ann.send(Server.answers.on_job(gate)).size == 1

    _ = ann.send(Server.jobs.update(gate, Edit.of(was, JobDetails { title: "A whole new fence" })))
    expect ann.send(Server.answers.on_job(gate)).is_empty()
    late = Server.quotes.send(unquoted, Quote { price: 30.00, minutes: 45, offer: none })
    expect sam.send(late) fails e and e.code == "changed_elsewhere"
  })
}

test "a neighbor can't quote for a job, or read its quotes" {
  play(() => {
    (gate, bo) = (post_job(new_resident("Ann"), "Gate"), new_resident("Bo"))
    quoting = Server.quotes.send(request_for(new_helper("Sam"), gate), Quote {
      price: 1.00,
      minutes: 1,
      offer: none,
    })

    expect bo.send(quoting) fails e and e.kind is :forbidden
    expect bo.send(Server.answers.on_job(gate)) fails e and e.kind is :not_found
  })
}

test "a job's quotes are listed cheapest first" with test_tabs {
  play(() => {
    ann = new_resident("Ann")
    gate = post_job(ann, "Gate")
    send_quote(new_helper("Sam"), gate, 30.00, 20, none)
    send_quote(new_helper("Tess"), gate, 9.00, 75, none)
    expect ann.open_tab("/jobs/{gate}").texts(css(".figure"))
      == ["$9.00 1 hr 15 min", "$30.00 20 min"]
  })
}

// Sam has offered Ann March 2 for a $60 fee, and Cy March 9 for $10. He opens Bo's job, and types
// his price and minutes.
fn open_form() -> (Scene, BrowserTab) {
  scene = before_any_quote()
  send_quote(scene.sam, scene.gate, 30.00, 30, tuesday(60.00))
  next_week = tuesday(10.00).at(tuesday().starts + 24h * 7)
  _ = quoted_job(scene.cy, scene.sam, "Shelf", 12, next_week)
  tab = scene.sam.open_tab("/work/{scene.tap}")
  tab.type("Price ($)", "15.00")
  tab.type("Minutes needed", "15")
  (scene, tab)
}

fn offered(tab: BrowserTab) -> List<Text> {
  ["Arriving", "Minutes you can stay", "Call-out fee ($)"].map(label => tab.value(label))
}

test "an open form keeps its offer when the job that it came from is booked or removed"
    with test_tabs {
  play(() => {
    (Scene { ann, bo, gate, tap, .. }, tab) = open_form()
    is_booked = each(true, false)
    if is_booked {
      _ = book(ann, gate)
    } else {
      ann.send(Server.jobs.remove(gate, Seen.of(JobDetails { title: "Gate" })))
    }

    wait(5s)
    expect offered(tab) == ["2027-03-02T10:00", "120", "60.00"]
    tab.click("Send quote")
    [choice] = choices_for(bo, tap) else panic("Bo should have one choice")
    expect choice.deal.terms == tuesday(60.00)
    expect (choice.way, choice.deal.price + choice.share)
      == if is_booked { (:joining, 45.00) } else { (:starting, 75.00) }
  })
}

test "a form whose offer now clashes with a visit is refused, and stays as it was" with test_tabs {
  play(() => {
    (Scene { ann, bo, gate, tap, .. }, tab) = open_form()
    tab.type("Minutes you can stay", "180")
    _ = book(ann, gate)
    wait(5s)
    tab.click("Send quote")
    expect tab.is_visible("You already have a visit at that time.")
    expect offered(tab) == ["2027-03-02T10:00", "180", "60.00"]
    expect bo.send(Server.answers.on_job(tap)).is_empty()
  })
}

test "a form shows the helper's own change from another tab, and stops the next press"
    with test_tabs {
  play(() => {
    sam = new_helper("Sam")
    gate = quoted_job(new_resident("Ann"), sam, "Gate", 30)
    tab = sam.open_tab("/work/{gate}")
    tab.type("Note", "With hinges.")
    send_quote(sam, gate, 50.00, 30, tuesday(60.00))
    wait(5s)
    shown = Quote { price: 50.00, minutes: 30, note: "With hinges.", offer: tuesday(60.00) }
    expect on_form(tab) == shown
    tab.click("Update quote")
    expect request_for(sam, gate).value.quote == Quote { ..shown, note: "" }
    tab.click("Update quote")
    expect request_for(sam, gate).value.quote == shown
  })
}

test "a price that's still on the form isn't sent for an edited job without a warning"
    with test_tabs {
  play(() => {
    (ann, sam) = (new_resident("Ann"), new_helper("Sam"))
    gate = quoted_job(ann, sam, "Gate", 30)
    tab = sam.open_tab("/work/{gate}")
    act(ann, gate, :edits)
    wait(5s)
    tab.click(css("form .primary"))
    expect request_for(sam, gate).value.quote is none and tab.screen().contains("changed")
    tab.click(css("form .primary"))
    expect request_for(sam, gate).value.quote?.price == 30.00
  })
}

// Sam's form is for the tap. The gate and the shelf are a neighbor's.
type Task = gate | shelf | tap
type Deed = books | takes_off | edits | removes | says_yes
type Deeds = List<(Task, Deed)> where it.size <= 5

test "whatever the residents do, a form stays as the helper saw it, and is saved so or not at all" (
  deeds: Deeds,
  has_quoted: Bool,
  has_proposed: Bool,
) with test_tabs {
  set_time_limit(5m)
  play(() => expect_form_is_kept(deeds, has_quoted, has_proposed))
}

test "a form stays as it was when its quote is cleared, or loses its offer to a move"
    with test_tabs {
  deed: (Task, Deed) = each((Task.tap, Deed.edits), (Task.gate, Deed.says_yes))
  play(() => expect_form_is_kept([deed], has_quoted: true, has_proposed: true))
}

fn expect_form_is_kept(deeds: [(Task, Deed)], has_quoted: Bool, has_proposed: Bool) {
  (ann, bo, sam) = (new_resident("Ann"), new_resident("Bo"), new_helper("Sam"))
  ids = [
    quoted_job(ann, sam, "Gate", 30, tuesday(60.00)),
    quoted_job(ann, sam, "Shelf", 12, tuesday(10.00).at(tuesday().starts + 24h * 7)),
    post_job(bo, "Tap"),
  ]

  tap = ids[Int(Task.tap)]
  if has_quoted {
    first = Quote { price: 20.00, minutes: 25, note: "With a washer.", offer: tuesday(60.00) }
    sam.send(Server.quotes.send(request_for(sam, tap), first))
  }

  if has_proposed {
    sam.send(Server.proposals.propose(book(ann, ids[0]), thursday_at_two()))
  }

  tab = sam.open_tab("/work/{tap}")
  if not has_quoted {
    tab.type("Price ($)", "15.00")
    tab.type("Minutes needed", "15")
  }

  seen = on_form(tab)
  for (task, deed) in deeds {
    // His form goes when its own job does.
    if task is :tap and deed is :books | :removes { continue }
    act(if task is :tap { bo } else { ann }, ids[Int(task)], deed) catch _ { continue }
    wait(5s)
    expect on_form(tab) == seen
  }

  // The first press is stopped if the job or its quote has changed.
  earlier = request_for(sam, tap).value.quote
  for _ in 0..2 {
    tab.click(css("form .primary"))
    saved = request_for(sam, tap).value.quote
    if tab.address() == "/work" {
      expect saved == seen
      return
    }

    expect saved == earlier and on_form(tab) == seen
  }

  expect tab.is_visible("You already have a visit at that time.")
}

fn on_form(tab: BrowserTab) -> Quote? {
  var quote = Quote {
    price: try Price.of(try Usd.read(tab.value("Price ($)"))),
    minutes: try Minutes.of(try tab.value("Minutes needed").to_int()),
    note: tab.value("Note"),
    offer: none,
  }

  if tab.is_checked("Offer a new visit") {
    [starts, length, fee] = offered(tab) else never
    quote.offer = Terms {
      starts: try time.parse("{starts}:00Z"),
      length: try Minutes.of(try length.to_int()),
      fee: try Price.of(try Usd.read(fee)),
    }
  }

  quote
}

// This fails or does nothing if it isn't the time for that deed.
fn act(resident: TestClient, job_id: Str, deed: Deed) {
  job = resident.send(Server.jobs.one(job_id))
  match deed {
    :books => if not choices_for(resident, job_id).is_empty() { _ = book(resident, job_id) }
    :takes_off => {
      resident.send(Server.canceling.take_off(job.appointment?.visit_id else return, job_id))
    }
    :edits => {
      changed = JobDetails { ..job.details, description: "{job.details.description}More. " }
      _ = resident.send(Server.jobs.update(job_id, Edit.of(job.details, changed)))
    }
    :removes => resident.send(Server.jobs.remove(job_id, Seen.of(job.details)))
    :says_yes => {
      visit_id = job.appointment?.visit_id else return
      resident.send(Server.proposals.answer(visit_id, Seen.of(thursday_at_two()), :yes))
    }
  }
}
