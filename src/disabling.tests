import tasks
import test_tabs
import server/scenarios { TestClient, wait }
import ../share/money { Usd }
import ../share/terms { Terms }
import ./answers
import ./board
import ./households
import ./jobs
import ./ledger
import ./main { play }
import ./people
import ./settling
import ./testing/cast { id_of, new_helper, new_housemate, new_resident, signed_in }
import ./testing/dates { thursday_at_ten, tuesday }
import ./testing/scene { Scene, visit_for_one, visit_for_three, visit_with_four_jobs }
import ./testing/steps { accepting, book, catch_up, choices_for, quoted_job, retimed }
import ./visits

with scenarios

// Ann, Bo and Cy have 20 minutes each of tomorrow's hour, so there's no room for Di's door. Bo also
// has an open job, and owes $25 for an earlier visit.
fn full_visit() -> Scene {
  hour = Terms { ..tuesday(fee: 10.01), length: 60 }
  scene = visit_for_one(hour, gate_minutes: 20, tap_minutes: 20)
  Scene { bo, cy, di, sam, tap, .. } = scene
  _ = (book(bo, tap), book(cy, quoted_job(cy, sam, "Shelf", 20, none)))

  monday = Terms { starts: tuesday().starts - 24h, length: 15, fee: 10.00 }
  lamp = quoted_job(bo, sam, "Lamp", 15, monday)
  earlier = book(bo, lamp)
  wait(2h)
  sam.send(Server.settling.record(earlier, lamp, true))

  _ = (quoted_job(di, sam, "Door", 20, none), quoted_job(bo, sam, "Shed", 20, none))
  _ = scene.catch_everyone_up()
  scene
}

fn set_disabled(name: Str, is_disabled: Bool) {
  admin = signed_in("admin")
  admin.send(Server.people.set_disabled(id_of(admin, name), is_disabled))
}

fn shares(scene: Scene) -> List<Usd> {
  scene.seen_by(scene.sam).sharers.map(sharer => sharer.share)
}

fn on_board(helper: TestClient) -> List<Text> {
  streets = helper.send(Server.board.search("", none)).streets
  streets.flat_map(street => street.jobs).map(job => Text(job.details.title))
}

fn expect_bo_has_gone(scene: Scene) {
  expect shares(scene) == [5.01, 5.00] and on_board(scene.sam) == ["Door"]
  expect catch_up(scene.ann) == ["A neighbor left Sam's visit. Your share of the fee is now $5.01."]
  expect catch_up(scene.cy)
    == ["A neighbor left Sam's visit. Your share of the fee is now $5.00.", retimed]
  expect catch_up(scene.di) == ["Sam is coming to your street, and has time for “Door”."]
  expect catch_up(scene.sam) == ["“Tap” was taken off your visit."]
  [door] = scene.di.send(Server.jobs.ours()) else panic("Di has one job")
  expect choices_for(scene.di, door.id).map(choice => choice.share) == [3.33]

  set_disabled("Bo", false)
  bo = signed_in("Bo")
  expect bo.send(Server.jobs.ours()).map(job => job.details.title) == ["Lamp"]
  expect bo.send(Server.ledger.spending()).map(it => (it.total, it.standing)) == [(25.00, :due)]
  expect bo.send(Server.households.ours())?.details.number == "12" and catch_up(bo).is_empty()
}

test "disabling a helper withdraws their quotes, and calls off a visit unless it has started" {
  play(() => {
    Scene { ann, visit_id, gate, .. } = visit_with_four_jobs()
    sam_id = copy ann.send(Server.answers.on_job(gate))[0].helper_id
    has_started = each(false, true)
    if has_started { wait(25h) }

    signed_in("admin").send(Server.people.set_disabled(sam_id, true))
    expect (ann.send(Server.visits.one(visit_id)).stage is :called_off) != has_started
    job = ann.send(Server.jobs.one(gate))
    expect (job.appointment is none) != has_started and job.quote_count == 0
  })
}

test "disabling someone who lives alone frees their minutes and removes their jobs" with test_tabs {
  play(() => {
    (scene, office) = (full_visit(), signed_in("admin").open_tab("/people"))
    office.click("Disable Bo@example.com")
    warning = office.screen()
    expect warning.contains("its open jobs and those on visits that haven't started are removed")
    expect warning.contains("Enabling them again restores no job.")
    office.click("Confirm")
    expect_bo_has_gone(scene)
  })
}

test "a household keeps its jobs until its last resident is disabled" {
  play(() => {
    scene = full_visit()
    _ = new_housemate(scene.bo, "Bea")
    set_disabled("Bo", true)
    expect shares(scene) == [3.34, 3.34, 3.33] and on_board(scene.sam) == ["Shed", "Door"]
    set_disabled("Bea", true)
    expect_bo_has_gone(scene)
  })
}

test "staff who disable a neighbor hear what that does to their own visit" {
  play(() => {
    (scene, admin, name) = (full_visit(), signed_in("admin"), each("Ann", "Sam"))
    admin.send(Server.people.set_role(id_of(admin, name), :staff))
    signed_in(name).send(Server.people.set_disabled(id_of(admin, "Bo"), true))
    expect_bo_has_gone(scene)
  })
}

test "a disabled household stays on a visit that has started, and comes off every later one" {
  play(() => {
    scene = full_visit()
    later = book(scene.bo, quoted_job(scene.bo, scene.sam, "Roof", 30, thursday_at_ten()))
    _ = book(scene.bo, quoted_job(scene.bo, scene.sam, "Wall", 30, none))
    wait(tuesday().starts - Clock.now())
    _ = catch_up(scene.sam)

    set_disabled("Bo", true)
    expect shares(scene) == [3.34, 3.34, 3.33] and on_board(scene.sam) == ["Door"]
    expect scene.sam.send(Server.visits.one(later)).stage is :called_off
    expect catch_up(scene.sam) == [
      "“Roof” was taken off your visit.",
      "“Wall” was taken off your visit, so the visit is off.",
    ]
  })
}

test "a job that reopens after its household was disabled stays until it's disabled again" {
  play(() => {
    (ann, sam) = (new_resident("Ann"), new_helper("Sam"))
    gate = quoted_job(ann, sam, "Gate", 30)
    visit_id = book(ann, gate)
    wait(26h)
    set_disabled("Ann", true)
    sam.send(Server.settling.record(visit_id, gate, false))
    expect on_board(sam) == ["Gate"]

    set_disabled("Ann", false)
    set_disabled("Ann", true)
    expect on_board(sam).is_empty()
    expect sam.send(Server.ledger.earnings()).map(it => (it.total, it.standing)) == [(40.00, :due)]
  })
}

test "those after a disabled household hear of their time once, however many jobs it had" {
  play(() => {
    scene = visit_for_three(fee: 60.00)
    for title in ["Lamp", "Shed"] {
      _ = book(scene.ann, quoted_job(scene.ann, scene.sam, title, 5, none))
    }

    scene.set_round("Cy Ann Bo")
    _ = (catch_up(scene.bo), catch_up(scene.cy))
    set_disabled("Ann", true)
    left = "A neighbor left Sam's visit. Your share of the fee is now $30.00."
    expect scene.times() == "Cy 10:00, Bo 10:12"
    expect catch_up(scene.bo) == [left, retimed] and catch_up(scene.cy) == [left]
  })
}

test "a booking that's sent as its household is disabled doesn't stay" {
  play(() => {
    (bo, sam, admin) = (new_resident("Bo"), new_helper("Sam"), signed_in("admin"))
    both = [
      bo.new_call(accepting(bo, quoted_job(bo, sam, "Tap", 20))),
      admin.new_call(Server.people.set_disabled(id_of(admin, "Bo"), true)),
    ]

    replies = simulate(only: [], () => tasks.map_index(2, i => both[i].send()))
    expect replies[1].status() == 200 and sam.send(Server.visits.schedule()).is_empty()
    expect sam.send(Server.board.search("", none)).streets.is_empty()
  })
}
