import test_tabs { css }
import server/scenarios
import ./helpers { Profile, new_helper }
import ./households { new_resident }
import ./jobs { post_job }
import ./main { play }

with scenarios

test "a helper sees the busiest street first, and narrows the board" with test_tabs {
  play(() => {
    (ann, cy) = (new_resident("Ann"), new_resident("Cy", "Oak Lane"))
    _ = post_job(ann, "Fix the gate")
    _ = ann.send(Server.jobs.post(JobDetails { title: "Trim the hedge", kind: :garden }))
    _ = post_job(cy, "Fix a shelf")

    tab = new_helper("Sam").open_tab("/work")
    expect tab.texts(css("h2")) == ["Elm Street, Millbrook", "Oak Lane, Millbrook"]
    expect tab.texts(css(".cover")) == ["Trim the hedge", "Fix the gate", "Fix a shelf"]
    tab.type("Search", "elm FIX")
    expect tab.texts(css(".cover")) == ["Fix the gate"]
    tab.type("Kind of job", "Garden")
    expect tab.is_visible("No open jobs")
    tab.type("Search", "")
    expect tab.texts(css(".cover")) == ["Trim the hedge"]
  })
}

test "only a helper sees the board, and not their own household's jobs" {
  play(() => {
    ann = new_resident("Ann")
    _ = post_job(ann, "Gate")
    expect ann.send(Server.board.search("", none)) fails e
      and e.message == "Set up your helper profile first."
    ann.send(Server.helpers.start(Profile { about: "", phone: "" }))
    expect ann.send(Server.board.search("", none)).streets.is_empty()
  })
}

test "a board that's too long says how many jobs it left out" {
  job = OpenJob {
    id: "",
    details: JobDetails { title: "Gate" },
    posted: Moment.epoch(),
    quote: none,
  }

  place = Place { name: "Elm Street", town: "Millbrook" }
  board = best_streets(
    [2, 4, 3].map(size => StreetJobs { id: "{size}", place, jobs: List.filled(size, job) }),
    1,
  )
  expect board.streets.map(street => street.id) == ["4"] and board.left_out == 5
}
