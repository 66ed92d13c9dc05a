import test_tabs { css }
import server/scenarios
import ./main { play }
import ./settling
import ./testing/cast { joined, new_helper, new_resident }
import ./testing/steps { book, post_job, quoted_job }

with scenarios

test "a resident posts a job, corrects it and removes it" with test_tabs {
  play(() => {
    tab = new_resident("Ann").open_tab("/jobs")
    tab.click("Post a job")
    tab.type("What needs doing?", " ")
    tab.click("Post it")
    expect tab.is_visible("Say what needs doing, in up to 80 characters.")
    tab.type("What needs doing?", "Trim the hedge")
    tab.click("Garden")
    tab.click("Post it")
    expect tab.texts(css("h1")) == ["Trim the hedge"] and tab.has_text(css("hgroup"), "Garden")

    tab.click("Edit")
    tab.type("Details", "It's six feet high.")
    tab.click("Save")
    expect tab.is_visible("It's six feet high.")

    tab.click("Remove")
    tab.click("Remove it")
    expect tab.address() == "/jobs" and tab.is_visible("No jobs yet")
  })
}

test "the list says where each job stands" with test_tabs {
  play(() => {
    (ann, sam) = (new_resident("Ann"), new_helper("Sam"))
    _ = (
      post_job(ann, "Hedge"),
      quoted_job(ann, sam, "Tap", 10),
      book(ann, quoted_job(ann, sam, "Gate", 30)),
    )
    tab = ann.open_tab("/jobs")
    expect tab.texts(css("h2, .cover")) == ["Open", "Tap", "Hedge", "Booked", "Gate"]
    expect tab.texts(css(".badge")) == ["1 quote", "Waiting for quotes", "Sam on Tue, Mar 2"]
  })
}

test "a job is posted once, whatever the network does" with test_tabs {
  play(() => {
    ann = new_resident("Ann")
    tab = ann.open_tab("/jobs/new")
    tab.type("What needs doing?", "Fix the gate")
    tab.set_network(each(:lost_request(1), :lost_reply(1)))
    tab.click("Post it")
    scenarios.wait(45s)
    expect ann.send(Server.jobs.ours()).size == 1
  })
}

test "a neighbor can't open, edit or remove a job" {
  play(() => {
    (gate, bo) = (post_job(new_resident("Ann"), "Gate"), new_resident("Bo"))
    details = JobDetails { title: "Gate" }
    expect bo.send(Server.jobs.ours()).is_empty()
    expect bo.send(Server.jobs.one(gate)) fails e and e.kind is :not_found
    expect bo.send(Server.jobs.update(gate, Edit.of(details, details))) fails e
      and e.kind is :not_found
    expect bo.send(Server.jobs.remove(gate, Seen.of(details))) fails e and e.kind is :not_found
  })
}

test "posting a job takes a household" {
  play(() => {
    expect post_job(joined("Ann"), "Gate") fails e and e.message == "Set up your household first."
  })
}

test "a household may have a hundred jobs to be done, and another once one is" {
  play(() => {
    (ann, sam) = (new_resident("Ann"), new_helper("Sam"))
    gate = quoted_job(ann, sam, "Gate", 30)
    visit_id = book(ann, gate)
    for _ in 1..100 { _ = post_job(ann, "Shelf") }
    expect post_job(ann, "Tap") fails e
      and e.message == "You already have 100 jobs to be done. Remove one first."
    _ = post_job(new_resident("Bo"), "Tap")

    scenarios.wait(26h)
    sam.send(Server.settling.record(visit_id, gate, true))
    _ = post_job(ann, "Tap")
  })
}
