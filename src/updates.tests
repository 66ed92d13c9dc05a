import calls { Edit, Seen }
import test_tabs
import server/saved_state
import server/scenarios { Checkpoint, TestClient, checkpoint, last_as_reply, wait }
import ../share/job_details { JobDetails }
import ../share/terms { Terms }
import ./canceling
import ./disabling { retire_helper }
import ./jobs
import ./main { play }
import ./quotes { Request }
import ./roles { Role }
import ./state { Quote, Topic }
import ./testing/cast { new_helper, new_housemate, new_resident }
import ./testing/dates { thursday_at_two, tuesday }
import ./testing/samples { sample }
import ./testing/scene { Scene, visit_for_three }
import ./testing/steps {
  book, calling_off, catch_up, post_job, quoted_job, request_for, retimed, send_quote,
}

with scenarios

test "each person hears just what affects them" {
  play(() => {
    (ann, bo, cy, sam) =
      (new_resident("Ann"), new_resident("Bo"), new_resident("Cy"), new_helper("Sam"))
    (gate, tap, _) = (
      quoted_job(ann, sam, "Gate", 90),
      quoted_job(bo, sam, "Tap", 30),
      quoted_job(cy, sam, "Shed", 60),
    )
    expect catch_up(ann) == ["Sam sent a quote for “Gate”."]
    _ = (catch_up(bo), catch_up(cy))

    visit_id = book(ann, gate)
    expect catch_up(bo) == ["Sam is coming to your street, and has time for “Tap”."]
    _ = book(bo, tap)
    expect catch_up(ann) == ["A neighbor joined Sam's visit. Your share of the fee is now $20.00."]
    expect catch_up(cy).is_empty()

    ann.send(Server.canceling.take_off(visit_id, gate))
    expect catch_up(bo)
      == ["A neighbor left Sam's visit. Your share of the fee is now $40.00.", retimed]
    expect catch_up(cy) == ["Sam is coming to your street, and has time for “Shed”."]
    expect catch_up(sam) == [
      "“Gate” is booked with you.",
      "“Tap” is booked with you.",
      "“Gate” was taken off your visit.",
    ]

    sam.send(calling_off(sam, visit_id))
    expect catch_up(bo) == ["Sam's visit is off. You owe nothing, and your jobs are open again."]
    expect catch_up(ann).is_empty()
  })
}

test "the bell counts what's new until it's read, and a changed quote counts once" with test_tabs {
  play(() => {
    (ann, sam) = (new_resident("Ann"), new_helper("Sam"))
    _ = book(ann, quoted_job(ann, sam, "Gate", 30))
    tap = quoted_job(ann, sam, "Tap", 30)
    _ = quoted_job(ann, sam, "Lamp", 30)
    send_quote(sam, tap, 25.00, 30)

    tab = ann.open_tab("/")
    tab.click("Updates, 3 new")
    tab.click("Sam sent a quote for “Tap”. It fits a visit that's already coming to your street.")
    expect tab.address() == "/jobs/{tap}" and tab.is_visible("Updates, 0 new")
  })
}

test "an update that comes after the list was shown isn't marked read with it" {
  play(() => {
    (ann, sam) = (new_resident("Ann"), new_helper("Sam"))
    gate = quoted_job(ann, sam, "Gate", 30)
    [shown] = ann.send(Server.updates.list()) else panic("Ann has one update")
    tap = quoted_job(ann, sam, "Tap", 15)
    ann.send(Server.updates.mark_read(shown.id))
    expect ann.send(Server.updates.list()).map(update => (update.subject, update.is_new))
      == [(:job(tap), true), (:job(gate), false)]
  })
}

// How many updates Ann has, and how many emails she has had.
fn told(ann: TestClient, since: Checkpoint) -> (Int, Int) {
  wait(1m)
  (ann.send(Server.updates.list()).size, since.outgoing_calls("MAIL Ann@example.com").size)
}

test "each helper's first quote on a job as it now reads is told, though nothing has been read" {
  play(() => {
    (ann, sam, other_sam) =
      (new_resident("Ann"), new_helper("Sam"), new_helper("sam2", shown_as: "Sam"))
    (gate, since) = (post_job(ann, "Gate"), checkpoint())
    send_quote(sam, gate, 30.00, 30)
    expect told(ann, since) == (1, 1)
    send_quote(sam, gate, 35.00, 30)
    expect told(ann, since) == (1, 1)

    rotten = JobDetails { title: "Gate", description: "The post is rotten too." }
    _ = ann.send(Server.jobs.update(gate, Edit.of(JobDetails { title: "Gate" }, rotten)))
    wait(3h)
    send_quote(sam, gate, 80.00, 30)
    expect told(ann, since) == (2, 2)
    send_quote(sam, gate, 75.00, 30)
    sam.send(Server.quotes.withdraw(request_for(sam, gate)))
    send_quote(sam, gate, 75.00, 30)
    expect told(ann, since) == (2, 2)

    send_quote(other_sam, gate, 10.00, 30)
    expect told(ann, since) == (3, 3)
  })
}

// Both helpers are named Sam, and both of the household's jobs are called "Gate".
type Sam = first_sam | second_sam
type Gate = front | back
type Resident = ann | al

type Step =
  | quote(Sam, Gate)
  | withdraw(Sam, Gate)
  | disable(Sam)
  | save(Gate, is_changed: Bool)
  | read(Resident)

test "a first quote is always told, and a later one only if the job has no unread quote" (
  batches: List<List<Step>>,
) {
  var db = sample(), now = Clock.now()
  db.residents.put("al", "ann-home")
  for gate in Gate.all { db.jobs.put(gate.name, db.jobs.get("ann-job") else never) }
  for sam in Sam.all {
    db.helpers.put(sam.name, db.helpers.get("sam") else never)
    db.names.put(sam.name, "Sam")
  }

  var quoted = List<(Sam, Gate)>(), unread = List<(Resident, Gate)>()
  for step in batches.flat_map(batch => batch) {
    now += 1ms
    take_step(edit db, now, step)
    var due = List<Resident>()
    match step {
      :quote(sam, gate) => {
        due = Resident.all.filter(who => not quoted.has((sam, gate)) or not unread.has((who, gate)))
        quoted.push((sam, gate))
        unread.append(due.map(who => (who, gate)))
      }
      :save(gate, true) => quoted.retain(it => it.1 != gate)
      :read(who) => unread.retain(it => it.0 != who)
      else => {}
    }

    for who in Resident.all {
      fresh = db.updates.all().under(who.name).values().count(update => update.at == now)
      expect fresh == due.count(it => it == who)
    }
  }
}

fn take_step(edit db: State, now: Moment, step: Step) {
  before = copy db
  var tx = match step {
    :quote(sam, _) | :withdraw(sam, _) => saved_state.fake_tx(sam.name, now)
    :disable(_) => saved_state.fake_tx("clerk", now, Role.staff.rank())
    :save(_, _) => saved_state.fake_tx("ann", now)
    :read(who) => saved_state.fake_tx(who.name, now)
  }

  match step {
    :quote(sam, gate) => {
      quote = Quote { price: 30.00, minutes: 30, offer: none }
      quotes.send(edit db, edit tx, as_seen(before, sam, gate), quote)
    }
    :withdraw(sam, gate) => quotes.withdraw(edit db, edit tx, as_seen(before, sam, gate))
    :disable(sam) => retire_helper(edit db, edit tx, sam.name)
    :save(gate, is_changed) => {
      was = copy (before.jobs.get(gate.name) else never).details
      details = if is_changed {
        JobDetails { ..was, description: "As of {now}." }
      } else {
        copy was
      }

      _ = jobs.update(edit db, edit tx, gate.name, Edit.of(was, details))
    }
    :read(who) => {
      (newest_id, _) = access.own_updates(before, who.name).last() else return
      mark_read(edit db, edit tx, newest_id)
    }
  }

  saved_state.run_rules(before, db, edit tx)
  expect tx.broken_rule.map(rule => "{rule}") == none
}

fn as_seen(db: State, sam: Sam, gate: Gate) -> Seen<Request> {
  job = db.jobs.get(gate.name) else never
  quote = db.quotes.get((gate.name, sam.name))
  Seen.of(Request { job_id: gate.name, details: job.details, quote })
}

test "an update is mailed with a link, unless that has been turned off" with test_tabs {
  play(() => {
    (ann, bo, sam) = (new_resident("Ann"), new_resident("Bo"), new_helper("Sam"))
    tab = bo.open_tab("/updates")
    tab.click("Email me too")
    tab.close()

    since = checkpoint()
    (gate, _) = (quoted_job(ann, sam, "Gate", 30), quoted_job(bo, sam, "Tap", 30))
    wait(1m)
    sent = since.outgoing_calls("MAIL Ann@example.com")
    expect sent.size == 1 and last_as_reply(sent).contains("https://app.example/jobs/{gate}")
    expect since.outgoing_calls("MAIL Bo@example.com").is_empty()
  })
}

test "only the newest fifty are kept" {
  var db = State {}, tx = saved_state.fake_tx("sam", Moment.epoch())
  deliver(edit db, edit tx, List.filled_by(52, n => News {
    user_id: "ann",
    text: "{n}",
    subject: :job("gate"),
  }))

  kept = db.updates.all().values()
  expect kept.size == 50 and kept[0].text == "2"
}

test "a share replaces only that person's unread share of that visit, however old" {
  var db = State {}, tx = saved_state.fake_tx("bo", Moment.epoch() + 1h)
  text = "A neighbor joined Sam's visit. Your share of the fee is now $20.00."
  stale = Update {
    text,
    subject: :visit("first"),
    at: Moment.epoch(),
    topic: each(some(Topic.share), none),
  }

  others = [
    (("ann", "read"), Update { ..stale, is_new: false }),
    (("ann", "elsewhere"), Update { ..stale, subject: :visit("second") }),
    (("ann", "fits"), Update { ..stale, text: "Sam is coming to your street.", topic: none }),
    (("cy", "stale"), copy stale),
  ]

  db.updates.put(("ann", "stale"), stale)
  for ((user_id, id), update) in others { db.updates.put((user_id, id), update) }
  deliver(edit db, edit tx, [News { user_id: "ann", text, subject: :visit("first"), kind: :share }])
  expect not db.updates.has(("ann", "stale")) and db.updates.size() == others.size + 1
}

const proposed = "Sam proposes moving your visit to a new time. Please say yes or no."
const moved = "Sam's visit has moved to the new time, and your jobs with it."

test "everyone hears of a proposal and of the move, but for what they did themselves" {
  play(() => {
    scene = visit_for_three()
    cys_partner = new_housemate(scene.cy, "Cat")
    _ = scene.catch_everyone_up()
    scene.propose()
    expect scene.catch_everyone_up() == [[proposed], [proposed], [proposed], [], []]
    scene.ann.send(scene.replying(:yes))
    scene.bo.send(scene.replying(:no))
    expect scene.catch_everyone_up() == [
      [],
      [],
      [],
      [],
      ["Ann's house said yes to the new time.", "Bo's house said no to the new time."],
    ]

    scene.bo.send(scene.replying(:yes))
    _ = catch_up(scene.sam)
    scene.cy.send(scene.replying(:yes))
    expect scene.catch_everyone_up() == [
      [moved],
      [moved],
      [],
      [],
      ["Cy's house said yes to the new time.", "Your visit has moved to the new time."],
    ]

    expect catch_up(cys_partner) == [proposed, moved]
  })
}

test "a move tells of shares and freed minutes, but not to a household that stays behind" {
  play(() => {
    scene = visit_for_three()
    _ = (
      quoted_job(scene.di, scene.sam, "Door", 70, none),
      quoted_job(scene.ann, scene.sam, "Shed", 70, none),
    )
    scene.propose()
    for person in [copy scene.bo, copy scene.cy] { person.send(scene.replying(:yes)) }
    _ = scene.catch_everyone_up()
    scene.sam.send(scene.moving())
    expect scene.catch_everyone_up() == [
      [
        "Sam's visit has moved to the new time without you. You owe nothing, and your jobs are open again.",
      ],
      [moved, "A neighbor left Sam's visit. Your share of the fee is now $20.01."],
      [moved, "A neighbor left Sam's visit. Your share of the fee is now $20.00."],
      ["Sam is coming to your street, and has time for “Door”."],
      [],
    ]
  })
}

test "an update on a proposal replaces an unread one, and for the helper, that household's" {
  play(() => {
    scene = visit_for_three()
    _ = scene.catch_everyone_up()
    scene.propose(thursday_at_two() + 24h)
    scene.propose()
    expect catch_up(scene.cy) == [proposed]
    scene.ann.send(scene.replying(:yes))
    scene.bo.send(scene.replying(:yes))
    scene.ann.send(scene.replying(:no))
    scene.sam.send(scene.withdrawing())
    withdrawn = "Sam has withdrawn the proposed time, so your visit stays as it is."
    expect scene.catch_everyone_up() == [
      [withdrawn],
      [withdrawn],
      [withdrawn],
      [],
      ["Bo's house said yes to the new time.", "Ann's house said no to the new time."],
    ]

    expect scene.cy.send(Server.updates.list())[..2].map(it => it.text) == [withdrawn, proposed]
  })
}

test "nobody is told when a proposal runs out" {
  play(() => {
    (scene, monday_at_eleven) = (visit_for_three(), tuesday().starts - 23h)
    scene.propose(monday_at_eleven)
    expect scene.catch_everyone_up()[0].last() == proposed
    wait(monday_at_eleven + 5m - Clock.now())
    expect scene.seen_by(each(scene.ann, scene.sam)).proposal is none
    expect scene.catch_everyone_up() == [[], [], [], [], []]
  })
}

test "a later proposal doesn't replace the news of a move" {
  play(() => {
    scene = visit_for_three()
    _ = catch_up(scene.ann)
    scene.propose()
    for person in [copy scene.ann, copy scene.bo, copy scene.cy] {
      person.send(scene.replying(:yes))
    }

    scene.propose(thursday_at_two() + 24h)
    expect catch_up(scene.ann) == [moved, proposed]
  })
}

test "a household that stayed behind hears of a new quote, even with the first unread" {
  play(() => {
    scene = visit_for_three()
    scene.propose()
    scene.bo.send(scene.replying(:yes))
    scene.sam.send(scene.moving())
    send_quote(scene.sam, scene.gate, 30.00, 120, tuesday().at(thursday_at_two() + 24h))
    expect catch_up(scene.ann).count(text => text == "Sam sent a quote for “Gate”.") == 2
  })
}

// How many unread updates on their time Ann, Bo, Cy, Di and Sam each had.
fn read_times(scene: Scene) -> List<Int> {
  scene.catch_everyone_up().map(texts => Int(texts.count(text => text == retimed)))
}

test "a new order is told to everyone in each household whose time it changes" {
  play(() => {
    scene = visit_for_three(fee: 60.00)
    cys_partner = new_housemate(scene.cy, "Cat")
    _ = scene.catch_everyone_up()
    scene.set_round("Cy Ann Bo")
    expect scene.catch_everyone_up() == [[retimed], [retimed], [retimed], [], []]
    expect cys_partner.send(Server.updates.list()).map(it => (it.text, it.subject))
      == [(retimed, :visit(scene.visit_id))]
  })
}

test "a time that stays isn't told, and an update on a time replaces an unread one" {
  play(() => {
    scene = visit_for_three(fee: 60.00)
    _ = scene.catch_everyone_up()
    scene.set_round("Ann Cy Bo")
    expect scene.times() == "Ann 10:00, Cy 10:30, Bo 10:42"
    lists = [scene.ann, scene.bo, scene.cy].map(person => person.send(Server.updates.list()))
    expect lists.map(list => list.count(update => update.is_new)) == [0, 1, 1]
    scene.set_round("Ann Cy Bo")
    expect [scene.ann, scene.bo, scene.cy].map(person => person.send(Server.updates.list()))
      == lists

    expect catch_up(scene.bo) == [retimed]
    scene.set_round("Cy Ann Bo")
    expect scene.times() == "Cy 10:00, Ann 10:12, Bo 10:42"
    expect scene.catch_everyone_up() == [[retimed], [], [retimed], [], []]
  })
}

test "a job that comes or goes is told to the households after its own" {
  play(() => {
    scene = visit_for_three(fee: 60.00)
    scene.set_round("Cy Ann Bo")
    _ = scene.catch_everyone_up()
    _ = book(scene.di, quoted_job(scene.di, scene.sam, "Door", 20, none))
    expect read_times(scene) == [0, 0, 0, 0, 0]
    lamp = quoted_job(scene.cy, scene.sam, "Lamp", 10, none)
    _ = book(scene.cy, lamp)
    expect read_times(scene) == [1, 1, 0, 1, 0]
    scene.ann.send(Server.canceling.take_off(scene.visit_id, scene.gate))
    expect read_times(scene) == [0, 1, 0, 1, 0]
    _ = book(scene.ann, scene.gate)
    expect read_times(scene) == [0, 0, 0, 0, 0]
    scene.cy.send(Server.canceling.take_off(scene.visit_id, lamp))
    expect read_times(scene) == [1, 1, 0, 1, 0]
  })
}

test "an update on a time replaces none on a share, a proposal or another visit" {
  play(() => {
    (scene, later) = (
      visit_for_three(fee: 60.00),
      Terms { ..tuesday(), starts: thursday_at_two() + 24h, length: 240 },
    )

    // These jobs don't fit what's left of Tuesday, so they go on the later visit.
    _ = book(scene.di, quoted_job(scene.di, scene.sam, "Roof", 70, later))
    _ = book(scene.cy, quoted_job(scene.cy, scene.sam, "Shed", 70, none))
    _ = catch_up(scene.cy)
    _ = book(scene.di, quoted_job(scene.di, scene.sam, "Wall", 70, none))
    scene.propose()
    scene.bo.send(Server.canceling.take_off(scene.visit_id, scene.tap))
    scene.set_round("Cy Ann")
    left = "A neighbor left Sam's visit. Your share of the fee is now $30.00."
    expect catch_up(scene.cy) == [retimed, proposed, left, retimed]
  })
}

test "a move gives no update on a time, even if someone ahead stays behind" {
  play(() => {
    scene = visit_for_three(fee: 60.00)
    scene.propose()
    for person in [copy scene.bo, copy scene.cy] { person.send(scene.replying(:yes)) }
    scene.set_round("Cy Ann Bo")
    _ = scene.catch_everyone_up()
    scene.sam.send(scene.moving())
    expect read_times(scene) == [0, 0, 0, 0, 0]
  })
}
