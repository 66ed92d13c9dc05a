// It's proved that `accept` takes whatever is on offer, but not that the rules which are only
// checked will then let it be saved. So this plays out generated histories of a street with the
// real mutations, and expects that no rule ever objects to one that they allowed.
import calls { Seen }
import server/private_rows { Private }
import server/saved_state { Tx }
import ../share/terms { Terms }
import ./booking
import ./canceling
import ./choices
import ./housemates
import ./proposals
import ./quotes { Request }
import ./rounds
import ./settling
import ./state { Doorstep, Job, Quote, State }
import ./testing/samples { sample }
import ./visit { Roster, Visit, YesOrNo }

// Ann has two jobs. Bo is her neighbor, and Cy is on another street.
table Task | job_id: Str | resident: Str | minutes: Int {
  gate     | "ann-job"   | "ann"         | 60
  lamp     | "ann-lamp"  | "ann"         | 30
  tap      | "bo-job"    | "bo"          | 60
  shelf    | "cy-job"    | "cy"          | 30
}

type Hours = Int where 1 <= it <= 4

type Step =
  | quote(Task, starts_in: Hours)
  | accept(Task, is_last_choice: Bool)
  | take_off(Task)
  | record(Task, is_done: Bool, by_helper: Bool)
  | set_paid(Task, is_paid: Bool)
  | call_off(Task)
  | reverse_round(Task)
  | propose(Task, starts_in: Hours)
  | withdraw(Task)
  | reply(Task, YesOrNo)
  | move(Task)
  | move_out(Task)
  | wait(Hours)
  | put_clock_back(Hours)

// `agreed` is kept apart from the server's data. It has each visit, household and start that a
// resident has booked, or has last said yes to.
type Street { db: State, now: Moment, agreed: Set<(Text, Text, Moment)> = Set() }

// The steps come in rounds, since one generated list is seldom long enough to reach a bill.
test "every choice that's shown can be saved, and so can whatever else a mutation allows" (
  rounds: List<List<Step>>,
) {
  var street = quoted_street()
  for step in rounds.flat_map(round => round) {
    street.play(step) catch _ {
      // Any other step may come at the wrong time, but this one only accepts what's shown.
      expect step is not :accept(_, _)
    }
  }
}

// Few of those histories get as far as a move, so these begin with a proposal that Ann agrees to.
test "whatever follows a proposal, nobody is booked at a time that they didn't agree to" (
  rounds: List<List<Step>>,
  starts_in: Hours,
) {
  var street = quoted_street()
  opening: [Step] = [
    :accept(:gate, false),
    :accept(:tap, false),
    :propose(:gate, starts_in),
    :reply(:gate, :yes),
  ]
  for step in opening + rounds.flat_map(round => round) {
    street.play(step) catch _ { expect step is not :accept(_, _) }
    for (id, visit) in street.db.visits.all().to_list() {
      expect visit.stops.all(stop => street.agreed.has((id, stop.household_id, visit.terms.starts)))
    }
  }
}

// These begin with Bo ahead of Ann, though she joined first.
test "whatever follows a new order, just those whose time changes are told" (
  batches: List<List<Step>>,
) {
  var street = quoted_street()
  opening: [Step] = [:accept(:lamp, false), :accept(:tap, false), :reverse_round(:tap)]
  for step in opening { street.play(step) }
  expect told_of_time(street.db, street.now) == ["ann", "bo"]
  for step in batches.flat_map(batch => batch) {
    street.play(step) catch _ { expect step is not :accept(_, _) }
  }
}

test "putting the clock back doesn't let a visit move onto a time that has since been booked" {
  var street = quoted_street()
  steps: [Step] = [
    :accept(:gate, false), :propose(:gate, 4), :wait(2), :quote(:shelf, 3), :accept(:shelf, false),
    :put_clock_back(1),
  ]

  for step in steps { street.play(step) }
  expect street.play(:reply(:gate, :yes)) fails calls.CallError(e)
    and e.message == "The helper now has another visit at that time."
}

test "an address that was kept for a debt goes when the visit is called off" {
  var street = quoted_street()
  steps: [Step] = [:accept(:gate, false), :wait(4), :record(:gate, false, true), :move_out(:gate)]
  for step in steps { street.play(step) }
  expect street.db.doorsteps.has("ann-home")
  street.play(:call_off(:gate))
  expect not street.db.doorsteps.has("ann-home")
}

test "an address that was kept for a debt goes when a neighbor's answer calls the visit off" {
  var street = unmarked_street()
  street.play(:record(:gate, false, false))
  street.play(:move_out(:gate))
  expect street.db.doorsteps.has("ann-home")
  street.play(:record(:tap, false, false))
  expect not street.db.doorsteps.has("ann-home") and street.db.doorsteps.has("bo-home")
}

test "an answer that was saved without saying whose it was counts as the helper's" {
  var street = unmarked_street()
  (id, _) = street.latest_visit(:gate) else never
  _ = street.db.visits.update(id, visit => { visit.stops[0].bookings[0].outcome = :not_done })
  street.db.reopen(Task.gate.job_id)
  street.play(:record(:tap, false, false))
  expect street.db.visits.get(id)?.shares() == [20.01, 20.00]
}

test "a helper who has moved into a household still answers as the helper" {
  var street = unmarked_street()
  street.db.residents.put("sam", "ann-home")
  street.play(:record(:gate, false, true))
  street.play(:record(:tap, false, false))
  expect street.latest_visit(:tap) is not none
}

// Ann's gate and Bo's tap are on a visit that's over.
fn unmarked_street() -> Street {
  var street = quoted_street()
  steps: [Step] = [:accept(:gate, false), :accept(:tap, false), :wait(4)]
  for step in steps { street.play(step) }
  street
}

fn quoted_street() -> Street {
  var street = Street { db: sample(), now: Clock.now().round_down(1h) }
  street.db.jobs.put(Task.lamp.job_id, street.job(:gate))
  for task in Task.all {
    home: Text = "{task.resident}-home"
    street.db.doorsteps.put(home, Private(home, Doorstep {
      number: "1",
      phone: "",
      directions: "",
    }))

    street.play(:quote(task, 2))
  }

  street
}

fn Street.play(edit self, step: Step) {
  match step {
    :quote(task, hours) => @quote(task, @now + 1h * hours)
    :accept(task, is_last_choice) => @accept(task, is_last_choice)
    :take_off(task) => {
      visit_id = @job(task).visit_id else return
      @change(
        task.resident,
        (db, tx) => canceling.take_off(edit db, edit tx, visit_id, task.job_id),
      )
    }
    :record(task, is_done, by_helper) => {
      visit_id = @job(task).visit_id else return
      @change(if by_helper { "sam" } else { task.resident }, (db, tx) => {
        settling.record(edit db, edit tx, visit_id, task.job_id, is_done)
      })
    }
    :set_paid(task, is_paid) => {
      (visit_id, _) = @latest_visit(task) else return
      @change("sam", (db, tx) => {
        settling.set_paid(edit db, edit tx, visit_id, "{task.resident}-home", is_paid)
      })
    }
    :call_off(task) => {
      (visit_id, visit) = @latest_visit(task) else return
      roster = Roster { visit_id, household_ids: visit.stops.map(stop => stop.household_id) }
      @change("sam", (db, tx) => canceling.call_off(edit db, edit tx, Seen.of(roster)))
    }
    :reverse_round(task) => {
      (visit_id, visit) = @latest_visit(task) else return
      roster = Roster { visit_id, household_ids: visit.stops.map(stop => stop.household_id) }
      order = visit.round().reversed().map(place => visit.stops[place].household_id)
      @change("sam", (db, tx) => rounds.set_order(edit db, edit tx, Seen.of(roster), order))
    }
    :propose(task, hours) => {
      (visit_id, starts) = (@job(task).visit_id else return, @now + 1h * hours)
      @change("sam", (db, tx) => proposals.propose(edit db, edit tx, visit_id, starts))
    }
    :withdraw(task) => {
      (visit_id, visit) = @latest_visit(task) else return
      starts = visit.proposed else return
      @change("sam", (db, tx) => proposals.withdraw(edit db, edit tx, visit_id, starts))
    }
    :reply(task, reply) => @reply(task, reply)
    :move(task) => {
      (visit_id, visit) = @latest_visit(task) else return
      shown = proposals.possible_move(visit_id, visit, @now) else return
      @change("sam", (db, tx) => proposals.move(edit db, edit tx, Seen.of(shown)))
    }
    :move_out(task) =>
      @change(task.resident, (db, tx) => { housemates.move_out(edit db, edit tx, task.resident) })
    :wait(hours) => @now += 1h * hours
    :put_clock_back(hours) => @now -= 1h * hours
  }
}

fn Street.quote(edit self, task: Task, starts: Moment) {
  request = Request {
    job_id: task.job_id,
    details: @job(task).details,
    quote: @db.quotes.get((task.job_id, "sam")),
  }

  quote = Quote {
    price: 25.00,
    minutes: task.minutes,
    offer: Terms { starts, length: 120, fee: 40.01 },
  }

  @change("sam", (db, tx) => quotes.send(edit db, edit tx, Seen.of(request), quote))
}

fn Street.accept(edit self, task: Task, is_last_choice: Bool) {
  quote = @db.quotes.get((task.job_id, "sam")) else return
  shown = choices.for_quote(@db, @now, task.job_id, @job(task), "sam", quote)
  choice = (if is_last_choice { shown.last() } else { shown.first() }) else return
  @change(task.resident, (db, tx) => {
    _ = booking.accept(edit db, edit tx, Seen.of(choice.deal), choice.share)
  })

  _ = @agreed.add(
    (@job(task).visit_id else never, "{task.resident}-home", choice.deal.terms.starts)
  )
}

fn Street.reply(edit self, task: Task, reply: YesOrNo) {
  (visit_id, visit) = @latest_visit(task) else return
  starts = visit.proposed else return
  @change(
    task.resident,
    (db, tx) => proposals.answer(edit db, edit tx, visit_id, Seen.of(starts), reply),
  )
  agreement: (Text, Text, Moment) = (visit_id, "{task.resident}-home", starts)
  _ = if reply is :yes { @agreed.add(agreement) } else { @agreed.swap_remove(agreement) }
}

fn Street.change<E>(edit self, user_id: Str, mutate: fn(edit State, edit Tx) fails E) {
  @now += 1ms  // Two fake transactions at the same time would make the same ids.
  var after = copy @db, tx = saved_state.fake_tx(user_id, @now)
  mutate(edit after, edit tx)
  saved_state.run_rules(@db, after, edit tx)
  expect tx.broken_rule.map(rule => "{rule}") == none
  expect not has_stale_share(after)
  expect told_of_time(after, tx.now) == reached_at_another_time(@db, after)
  @db = after
}

// Who got an update on their time in the change at `now`.
fn told_of_time(db: State, now: Moment) -> List<Text> {
  told =
    db.updates.all().to_list().filter(((_, update)) => update.at == now and update.topic == :time)
  told.map(((key, _)) => key.0).sorted()
}

// The residents whom the helper will now reach at another time, on a visit that hasn't moved.
fn reached_at_another_time(before: State, after: State) -> List<Text> {
  var residents = List<Text>()
  for (id, visit) in after.visits.all().to_list() {
    was = before.visits.get(id) else continue
    if was.terms != visit.terms { continue }
    earlier = timetable(was)
    for home, minute in timetable(visit) {
      if earlier.get(home) is some(old_minute) and old_minute != minute {
        residents.append(after.residents_of(home))
      }
    }
  }

  residents.sorted()
}

fn timetable(visit: Visit) -> Map<Text, Int> {
  var minutes = Map<Text, Int>(), clock = 0
  for place in visit.round() {
    minutes[visit.stops[place].household_id] = clock
    clock += visit.stops[place].minutes()
  }

  minutes
}

// Whether anyone has two unread updates on their share of one visit.
fn has_stale_share(db: State) -> Bool {
  unread = db.updates.all()
    .to_list()
    .filter(((_, update)) => update.is_new and update.text.contains("Your share"))
  Set.of(unread.map(((key, update)) => (key.0, update.subject))).size < unread.size
}

fn Street.job(self, task: Task) -> Job { @db.jobs.get(task.job_id) else fail calls.not_found() }

// This finds a visit even if the job wasn't done there, and so has reopened.
fn Street.latest_visit(self, task: Task) -> (Text, Visit)? {
  @db.visits_by("sam").last_where(((_, visit)) => visit.find_job(task.job_id) is not none)
}
