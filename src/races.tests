// These race the real mutations on the real store. They leave out accounts, HTTP and mail, which
// makes a run short enough to try in many orders. booking.tests has races through the whole server.
import calls { Seen }
import cores
import system
import server/rules
import server/saved_state { Operator }
import ../share/job_details { JobDetails }
import ../share/terms { Terms }
import ./booking { Deal }
import ./canceling
import ./helpers { Profile }
import ./state { Household, Job, Quote, State, database }

const neighbors: List<Text> = ["bo", "cy", "di"]

test "whatever the order, just one of three residents gets the last minutes" with system {
  var opened = database.open_in("data", state.store_options)
  operator = opened.operator()
  with saved_state.Store = edit opened {
    terms = set_up_street(operator)
    wins = simulate(only: [], () => cores.map(neighbors, name => accepts(operator, name, terms)))
    expect winners(wins).size == 1
    expect households_on_visit() == ["ann"] + winners(wins)
    expect database.state().open_jobs_on("elm").size == 2
  }
}

test "whatever the order, minutes that are freed meanwhile are given out once" with system {
  var opened = database.open_in("data", state.store_options)
  operator = opened.operator()
  with saved_state.Store = edit opened {
    terms = set_up_street(operator)
    expect accepts(operator, "bo", terms)
    wins = simulate(only: [], () => cores.map(neighbors, name => {
      if name != "bo" { return accepts(operator, name, terms) }
      takes_off(operator, name)
      false
    }))

    expect winners(wins).size <= 1  // Both may have tried before Bo left.
    expect households_on_visit() == ["ann"] + winners(wins)
  }
}

fn winners(wins: [Bool]) -> List<Text> {
  neighbors.filter(name => wins[neighbors.find(name) else never])
}

// Each resident's name is also the id of their household and their job. Every job takes an hour,
// and Ann's is booked on a visit of two.
fn set_up_street(operator: Operator) -> Terms {
  terms = Terms { starts: Clock.now().round_down(1h) + 24h, length: 120, fee: 40.00 }
  change_as(operator, "sam", (db, tx) => helpers.start(edit db, edit tx, Profile {
    about: "",
    phone: "",
  }))

  for name in ["ann", "bo", "cy", "di"] {
    change_as(operator, name, (db, _) => {
      db.households.put(name, Household { name: "A home", street_id: "elm" })
      db.residents.put(name, name)
    })

    change_as(operator, name, (db, tx) => {
      db.jobs.put(name, Job {
        household_id: name,
        street_id: "elm",
        details: JobDetails { title: "Gate" },
        posted: tx.now,
      })
    })

    change_as(operator, "sam", (db, _) => {
      db.quotes.put((name, "sam"), Quote { price: 25.00, minutes: 60, offer: terms })
    })
  }

  expect accepts(operator, "ann", terms)
  terms
}

fn change_as<E: Copy + Owned>(
  operator: Operator,
  user_id: Str,
  make_edit: saved_state.Edit<State, (), E>,
) {
  database.change(rules.no_caller(), (db, tx) => {
    tx.act_for(operator, user_id)
    make_edit(edit db, edit tx)
  })
}

// Returns false if the visit is full. Any other refusal fails the test.
fn accepts(operator: Operator, name: Str, terms: Terms) -> Bool {
  deal = Deal { job_id: name, helper_id: "sam", price: 25.00, minutes: 60, terms }
  change_as(operator, name, (db, tx) => {
    _ = booking.accept(edit db, edit tx, Seen.of(deal), terms.fee)
  }) catch calls.CallError(refusal) {
    expect refusal.message == "That visit now has 0 minutes left, and your job needs 60."
    return false
  }

  true
}

fn takes_off(operator: Operator, name: Str) {
  change_as(operator, name, (db, tx) => {
    visit_id = db.jobs.get(name)?.visit_id else never
    canceling.take_off(edit db, edit tx, visit_id, name)
  })
}

fn households_on_visit() -> List<Text> {
  [visit] = database.state().visits.all().values() else panic("there should be one visit")
  visit.stops.map(stop => stop.household_id)
}
