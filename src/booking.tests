import calls { Edit }
import tasks
import server/scenarios { wait }
import ../share/job_details { JobDetails }
import ./board
import ./jobs
import ./main { play }
import ./quotes
import ./testing/cast { new_helper, new_resident }
import ./testing/dates { tuesday }
import ./testing/steps { accepting, book, choices_for, quoted_job, request_for, send_quote }
import ./visits

with scenarios

test "the first accepted quote creates a visit, which only the jobs that fit can join" {
  play(() => {
    (ann, bo, sam) = (new_resident("Ann"), new_resident("Bo"), new_helper("Sam"))
    (tap, shed) = (quoted_job(bo, sam, "Tap", 30, none), quoted_job(bo, sam, "Shed", 31))
    expect choices_for(bo, tap).is_empty()

    visit_id = book(ann, quoted_job(ann, sam, "Gate", 90))
    expect choices_for(bo, shed).is_empty()
    expect choices_for(bo, tap).map(choice => (choice.way, choice.share)) == [(:joining, 20.00)]
    expect book(bo, tap) == visit_id
  })
}

test "of three residents who go for the last minutes together, just one gets them" {
  play(() => {
    (ann, sam) = (new_resident("Ann"), new_helper("Sam"))
    visit_id = book(ann, quoted_job(ann, sam, "Gate", 90))
    rivals = ["Bo", "Cy", "Di"].map(name => new_resident(name))
    tries = rivals.map(rival => accepting(rival, quoted_job(rival, sam, "Tap", 20)))
    simulate(only: [], () => {
      replies = tasks.map_index(rivals.size, i => rivals[i].post_call(tries[i]))
      expect replies.count(reply => reply.status() == 200) == 1
      expect replies.count(
        reply => reply.contains("now has 10 minutes left, and your job needs 20")
      ) == 2
    })

    shown = ann.send(Server.visits.one(visit_id))
    expect shown.minutes_left == 10 and shown.sharers.map(sharer => sharer.share) == [20.00, 20.00]
  })
}

test "two neighbors who accept the same offer together share one visit" {
  play(() => {
    (pair, sam) = (["Ann", "Bo"].map(name => new_resident(name)), new_helper("Sam"))
    tries = pair.map(resident => accepting(resident, quoted_job(resident, sam, "Gate", 60)))
    visit_ids = tasks.map_index(2, i => pair[i].send(tries[i]))
    expect visit_ids[0] == visit_ids[1]
  })
}

test "a helper can't be booked on two streets at once, or offer to be" {
  play(() => {
    (ann, cy, sam) = (new_resident("Ann"), new_resident("Cy", "Oak Lane"), new_helper("Sam"))
    shelf = quoted_job(cy, sam, "Shelf", 10)
    late = accepting(cy, shelf)
    _ = book(ann, quoted_job(ann, sam, "Gate", 10))
    expect cy.send(late) fails e and e.message == "That helper now has another visit at that time."
    expect choices_for(cy, shelf).is_empty()
    expect send_quote(sam, shelf, 10.00, 10) fails e
      and e.message == "You already have a visit at that time."

    send_quote(sam, shelf, 10.00, 10, Terms { ..tuesday(), starts: tuesday().ends() })
    _ = book(cy, shelf)
  })
}

test "a job that's booked can't be booked again, edited, removed or quoted for" {
  play(() => {
    (ann, sam, tess) = (new_resident("Ann"), new_helper("Sam"), new_helper("Tess"))
    (gate, details) = (quoted_job(ann, sam, "Gate", 30), JobDetails { title: "Gate" })
    with_sam = accepting(ann, gate)
    send_quote(tess, gate, 5.00, 30)
    _ = book(ann, gate)

    refusal = "That job is already on a visit."
    expect ann.send(with_sam) fails e and e.message == refusal
    expect ann.send(Server.jobs.update(gate, Edit.of(details, details))) fails e
      and e.message == refusal
    expect ann.send(Server.jobs.remove(gate, Seen.of(details))) fails e and e.message == refusal
    expect send_quote(tess, gate, 500.00, 30) fails e and e.kind is :not_found
    expect sam.send(Server.board.search("", none)).streets.is_empty()
  })
}

test "a quote can't be accepted once it has changed, been withdrawn or passed its date" {
  play(() => {
    (ann, sam) = (new_resident("Ann"), new_helper("Sam"))
    gate = quoted_job(ann, sam, "Gate", 30)
    stale = accepting(ann, gate)

    send_quote(sam, gate, 300.00, 30)
    expect ann.send(stale) fails e and e.code == "changed_elsewhere"
    send_quote(sam, gate, 30.00, 30, tuesday(fee: 400.00))
    expect ann.send(stale) fails e and e.message == "That visit is no longer on offer."
    sam.send(Server.quotes.withdraw(request_for(sam, gate)))
    expect ann.send(stale) fails e and e.message == "That quote has been withdrawn."

    send_quote(sam, gate, 30.00, 30)
    wait(25h)
    expect ann.send(stale) fails e and e.message == "It's too late to book that visit."
    expect choices_for(ann, gate).is_empty()
  })
}

test "nobody can book a neighbor's job" {
  play(() => {
    (ann, sam) = (new_resident("Ann"), new_helper("Sam"))
    anns_call = accepting(ann, quoted_job(ann, sam, "Gate", 30))
    expect new_resident("Bo").send(anns_call) fails e and e.kind is :not_found
    expect sam.send(anns_call) fails e and e.kind is :forbidden
  })
}

test "a job is booked once, even if the server crashes or its disk fails" {
  play(() => {
    (ann, sam) = (new_resident("Ann"), new_helper("Sam"))
    call = accepting(ann, quoted_job(ann, sam, "Gate", 50))
    same_press = ann.with_header("idempotency-key", "one-press")
    _ = simulate(() => same_press.post_call(call))
    expect same_press.send(call) == book(ann, quoted_job(ann, sam, "Fence", 70))
  })
}
