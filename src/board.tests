import test_tabs { css }
import server/scenarios { wait }
import ./helpers { Profile }
import ./households
import ./jobs
import ./main { play }
import ./testing/cast { home_details, joined, new_helper, new_resident }
import ./testing/steps { book, choices_for, post_job, quoted_job }

with scenarios

test "a helper sees the busiest street first, and narrows the board" with test_tabs {
  play(() => {
    (ann, cy) = (new_resident("Ann"), new_resident("Cy", "Oak Lane"))
    _ = post_job(ann, "Fix the gate")
    _ = ann.send(Server.jobs.post(JobDetails { title: "Trim the hedge", kind: :garden }))
    _ = post_job(cy, "Fix a shelf")

    tab = new_helper("Sam").open_tab("/work")
    expect tab.texts(css("h2")) == ["Elm Street, Millbrook", "Oak Lane, Millbrook"]
    expect tab.texts(css(".cover")) == ["Trim the hedge", "Fix the gate", "Fix a shelf"]
    tab.type("Search", "elm FIX")
    expect tab.texts(css(".cover")) == ["Fix the gate"]
    tab.type("Kind of job", "Garden")
    expect tab.is_visible("No open jobs")
    tab.type("Search", "é".repeat(500))
    expect tab.is_visible("Try a wider search.")
    tab.type("Search", "")
    expect tab.texts(css(".cover")) == ["Trim the hedge"]
  })
}

test "a street that's saved as Elm St is found by its name in full" with test_tabs {
  play(() => {
    _ = (post_job(new_resident("Ann", "Elm St"), "Gate"), post_job(new_resident("Bo"), "Tap"))
    sams = new_helper("Sam").open_tab("/work")
    for (search, titles) in [
      ("Elm Street", "Tap Gate"),
      ("Elm St.", "Tap Gate"),
      ("Elm Street Millbrook", "Tap Gate"),
      ("tap Elm Street", "Tap"),
      ("Elm Road", ""),
      ("tree", ""),
      ("?", ""),
    ] {
      sams.type("Search", search)
      expect sams.texts(css(".cover")).join(" ") == titles
    }

    cys = joined("Cy").open_tab("/household")
    for size in 3..="Elm Street".size {
      cys.type("Street", "Elm Street"[..size])
      expect cys.texts(css("[role=option]")) == ["Elm St, Millbrook"]
    }
  })
}

test "the board and a newcomer both find a street by another of its spellings" {
  (name, town, search) = each(
    ("O’Neil Ave", "Millbrook", "O’Neil Avenue"),
    ("Oak Ter", "Millbrook", "Oak Terrace"),
    ("North Main Street", "Millbrook", "N. Main St"),
    ("J.F.K. Blvd", "Millbrook", "JFK Boulevard"),
    ("Elm Street", "Washington, D.C.", "Elm Street Washington DC"),
    ("N. Main St", "St. Louis", "main street, saint louis"),
    ("Oak Park Way", "Millbrook", "Oak Pkwy"),
    ("NW 5th St", "Millbrook", "North W 5th St"),
    ("Église St", "Millbrook", "eglise street"),
  )
  play(() => {
    (ann, sam, place) = (joined("Ann"), new_helper("Sam"), Place { name, town })
    ann.send(Server.households.set_up(place, home_details("Ann")))
    _ = (post_job(ann, "Tap"), post_job(new_resident("Bo", "Ash Lane"), "Gate"))
    expect sam.send(Server.board.search(search, none)).streets.map(it => it.place) == [copy place]
    expect sam.send(Server.streets.suggest(search)) == [copy place]
  })
}

test "a helper is led to the street that they're already visiting, and quotes for its spare time"
    with test_tabs {
  play(() => {
    (ann, cy, sam) = (new_resident("Ann"), new_resident("Cy", "Oak Lane"), new_helper("Sam"))
    _ = (post_job(ann, "Gate"), post_job(ann, "Hedge"), book(cy, quoted_job(cy, sam, "Shelf", 70)))
    (lamp, tab) = (post_job(cy, "Lamp"), sam.open_tab("/work"))
    expect tab.texts(css("section header"))
      == ["Oak Lane, Millbrook You're there Tue, Mar 2, with 50 min free", "Elm Street, Millbrook"]
    tab.click("Lamp")
    tab.type("Price ($)", "10")
    tab.type("Minutes needed", "50")
    tab.click("Send quote")
    expect choices_for(cy, lamp).map(choice => choice.way) == [:adding]

    tab.click("My visits")
    expect tab.texts(css("h2, h3")) == ["Coming up", "Oak Lane, Millbrook", "Earnings"]
    expect tab.texts(css(".fitting li")) == ["Lamp, 50 min (Cy's house)"]
  })
}

test "a second quote on a street starts from the visit that the first offered" with test_tabs {
  play(() => {
    (ann, sam) = (new_resident("Ann"), new_helper("Sam"))
    _ = quoted_job(ann, sam, "Gate", 30)
    tab = sam.open_tab("/work/{post_job(new_resident("Bo"), "Tap")}")
    expect tab.value("Arriving") == "2027-03-02T10:00" and tab.value("Call-out fee ($)") == "40.00"
  })
}

test "a helper sees when a quote's date has passed" with test_tabs {
  play(() => {
    sam = new_helper("Sam")
    _ = quoted_job(new_resident("Ann"), sam, "Gate", 30)
    wait(25h)
    expect sam.open_tab("/work").is_visible("Quote needs a date")
  })
}

test "only a helper sees the board, and not their own household's jobs" {
  play(() => {
    ann = new_resident("Ann")
    _ = post_job(ann, "Gate")
    expect ann.send(Server.board.search("", none)) fails e
      and e.message == "Set up your helper profile first."
    ann.send(Server.helpers.start(Profile { about: "", phone: "" }))
    expect ann.send(Server.board.search("", none)).streets.is_empty()
  })
}

test "a board that's too long says how many jobs it left out" {
  job = OpenJob {
    id: "",
    details: JobDetails { title: "Gate" },
    posted: Moment.epoch(),
    quote: none,
  }

  place = Place { name: "Elm Street", town: "Millbrook" }
  board = best_streets(
    [2, 4, 3].map(size => StreetJobs { id: "{size}", place, jobs: List.filled(size, job) }),
    1,
  )
  expect board.streets.map(street => street.id) == ["4"] and board.left_out == 5
}

test "the board shows 30 streets, and a search finds one that it left out" with test_tabs {
  play(() => {
    for n in 1..=31 {
      resident = new_resident("Ann{n}", "Road {n}")
      _ = post_job(resident, "Gate")
      if n <= 30 { _ = post_job(resident, "Tap") }
    }

    tab = new_helper("Sam").open_tab("/work")
    expect tab.count(css("h2")) == 30 and not tab.texts(css("h2")).has("Road 31, Millbrook")
    expect tab.is_visible("Search for your town to find 1 more job.")
    tab.type("Search", "Rd 31")
    expect tab.texts(css("h2")) == ["Road 31, Millbrook"]
    expect not tab.screen().contains("Search for your town")
  })
}

test "a search that's too long to be real is refused" {
  play(() => {
    (sam, long) = (new_helper("Sam"), " ".repeat(10_000))
    for (path, field) in [("board/search", "words"), ("streets/suggest", "typed")] {
      expect sam.post("/_calls/{path}", "\{\"{field}\": \"elm\"}").status() == 200
      expect sam.post("/_calls/{path}", "\{\"{field}\": \"{long}\"}")
        .contains("Shorten your search.")
    }
  })
}
