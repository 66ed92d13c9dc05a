import calls { Edit, Seen }
import server/access_test { Customer }
import server/scenarios { Reply, TestClient, anonymous, checkpoint, wait }
import server/two_worlds
import ../share/job_details { JobDetails }
import ../share/money { Price }
import ../share/terms { Terms }
import ./account
import ./bills
import ./canceling
import ./helpers { Profile }
import ./households { HomeDetails }
import ./housemates
import ./jobs
import ./main { play }
import ./people
import ./proposals
import ./reset
import ./rounds
import ./settling
import ./testing/cast {
  home_details, invited, joined, mailed_code, new_helper, new_housemate, new_resident, signed_in,
}
import ./testing/dates { thursday_at_two, tuesday }
import ./testing/scene { visit_for_three }
import ./testing/steps { accepting, book, post_job, quoted_job, send_quote }
import ./visit { Roster }
import ./visits

// This fails if a user can see or change what's another's, or use what's only for staff. It finds
// each export by itself. What the app is meant to share is listed here.
test "each route keeps users apart" with scenarios {
  set_time_limit(5m)
  access_test.run(play, set_up_users, [
    :shared("/_calls/account/join"),
    :shared("/_calls/reset/*"),
    :shared("/_calls/board/*"),
    :shared("/_calls/quotes/*"),
    :shared("/_calls/streets/suggest"),
    :shared_input("POST /_calls/housemates/move_in", "code"),  // It works for whoever is given it.
  ])
}

// The test above lets a `:shared` route send anything. This one plays a scene twice, changing only
// a secret, and fails if any route then sends an outsider something different.
test "only staff can tell what a member's email address is" with scenarios {
  set_time_limit(5m)
  two_worlds.run(play, worlds => {
    (admin, (bo, _)) = (signed_in("admin"), invited("bo"))
    outsiders = [bo, anonymous()]
    codes = take_in_lodger(new_resident("Cy"))
    _ = worlds.secretly_either(
      owner: admin,
      outsiders: outsiders,
      () => admin.post_call(Server.people.invite("Ann", "ann@example.com", :member)),
      () => admin.post_call(Server.people.invite("Ann", "amy@example.com", :member)),
    )

    try_to_get_in(outsiders, codes)
  })
}

test "no neighbor, browsing helper or admin can tell how to find a household" with scenarios {
  set_time_limit(5m)
  two_worlds.run(play, worlds => {
    (ann, bo, tess) = (new_resident("Ann"), new_resident("Bo"), new_helper("Tess"))
    (gate, shelf) = (quoted_job(ann, tess, "Gate", 30), quoted_job(bo, tess, "Shelf", 10))
    (visit_id, _, _) = (book(ann, gate), book(bo, shelf), post_job(ann, "Tap"))
    outsiders = [bo, new_helper("Sam"), signed_in("admin")]
    (codes, was) = (take_in_lodger(ann), home_details("Ann"))
    _ = worlds.secretly_either(
      owner: ann,
      outsiders: outsiders,
      () => ann.post_call(Server.households.update(Edit.of(was, details_at(31)))),
      () => ann.post_call(Server.households.update(Edit.of(was, details_at(47)))),
    )

    try_to_get_in(outsiders, codes)
    for outsider in outsiders {
      _ = outsider.post_call(Server.canceling.take_off(visit_id, gate))
    }
  })
}

fn details_at(number: u8) -> HomeDetails {
  HomeDetails {
    ..home_details("Ann", "{number}"),
    phone: "555-01{number}",
    directions: "The key safe opens with {number}.",
  }
}

test "neither a neighbor nor a rival helper can tell a price, quoted or booked" with scenarios {
  set_time_limit(5m)
  two_worlds.run(play, worlds => {
    (ann, bo, sam) = (new_resident("Ann"), new_resident("Bo"), new_helper("Sam"))
    _ = book(bo, quoted_job(bo, sam, "Shelf", 10))
    job_ids = [post_job(ann, "Gate"), post_job(ann, "Tap")]
    (outsiders, codes) = ([bo, new_helper("Tess")], take_in_lodger(ann))
    _ = worlds.secretly_either(
      owner: ann,
      outsiders: outsiders,
      () => quote_and_book_one(sam, ann, job_ids, 31.00),
      () => quote_and_book_one(sam, ann, job_ids, 47.00),
    )

    try_to_get_in(outsiders, codes)
  })
}

test "no neighbor, on the visit or not, can tell how a household answered a proposal"
    with scenarios {
  set_time_limit(5m)
  two_worlds.run(play, worlds => {
    scene = visit_for_three()
    (outsiders, codes) = ([copy scene.bo, copy scene.di], take_in_lodger(scene.ann))
    scene.propose()
    _ = worlds.secretly_either(
      owner: scene.ann,
      outsiders: outsiders,
      () => scene.ann.post_call(scene.replying(:yes)),
      () => scene.ann.post_call(scene.replying(:no)),
    )

    try_to_get_in(outsiders, codes)
    for outsider in outsiders {
      _ = outsider.post_call(scene.replying(:yes))
      _ = outsider.post_call(Server.canceling.take_off(scene.visit_id, scene.gate))
      _ = outsider.post_call(Server.jobs.remove(scene.gate, Seen.of(JobDetails { title: "Gate" })))
    }
  })
}

// The two codes by which a lodger got their account and moved in. Neither should work again.
data UsedCodes { password: Text, household: Text }

fn take_in_lodger(resident: TestClient) -> UsedCodes {
  since = checkpoint()
  signed_in("admin").send(Server.people.invite("Lodger", "lodger@example.com", :member))
  codes = UsedCodes {
    password: mailed_code("lodger", since),
    household: resident.send(Server.housemates.new_code()),
  }

  anonymous().send(Server.reset.set_password(codes.password, "a-password"))
  signed_in("lodger").send(Server.housemates.move_in(codes.household))
  codes
}

// two_worlds can't make up a code, so each outsider tries those that once led into the household.
fn try_to_get_in(outsiders: [TestClient], codes: UsedCodes) {
  for outsider in outsiders {
    expect outsider.send(Server.reset.set_password(codes.password, "a-stolen-password")) fails e
      and e.kind is :invalid
    expect outsider.send(Server.housemates.move_in(codes.household)) fails e
      and e.kind is :invalid | :signed_out
  }
}

fn quote_and_book_one(
  helper: TestClient,
  resident: TestClient,
  job_ids: [Text],
  price: Price,
) -> Reply {
  for id in job_ids { send_quote(helper, id, price, 30) }
  resident.post_call(accepting(resident, job_ids[0]))
}

// List what a lower role may use after `except`, so that a route that's added later is refused too.
const only_for_admins = """
  /_calls/people/* except /_calls/people/list /_calls/people/invite /_calls/people/withdraw
  /_calls/people/set_disabled
  """

// This is called for each of two users, on one server. If the test can't make an export work, it
// prints a line to add here, and a release waits for that.
fn set_up_users(name: Str) -> Customer {
  (user, signed_out, admin) =
    (new_resident(name, "{name} Street"), joined("old-{name}"), signed_in("admin"))

  // These two are neighbors, and each does a job for the other.
  helper = new_resident("handy-{name}", "{name} Street")
  for person in [copy user, copy helper] {
    person.send(Server.helpers.start(Profile { about: "About {name}", phone: "" }))
  }

  _ = book(helper, quoted_job(helper, user, "Shed of {name}", 30))
  expect signed_out.post("/_calls/sign_out", "").status() == 204
  ((clerk, _), (leaver, leaver_id)) =
    (invited("clerk-{name}", :staff), invited("left-{name}", :staff))

  leaver.send(Server.housemates.move_in(user.send(Server.housemates.new_code())))
  partner = new_housemate(user, "partner-{name}")
  finish_a_visit(user, helper, name)
  move_a_visit(user, helper, name)
  _ = quoted_job(user, helper, "Tap of {name}", 30)

  // Changing a password replaces the session's cookie.
  changed = partner.post_call(Server.account.change_password("a-password", "another-password"))
  Customer {
    people: [user, partner.with_login(changed), helper],
    staff: [copy admin, copy clerk],  // They may see every user's data.
    staff_only: ["/_calls/people/*"],
    refused: [(signed_out, "/_calls/account/me"), (clerk, only_for_admins)],
    leavers: [(leaver, admin.new_call(Server.people.set_disabled(leaver_id, true)))],
  }
}

// The test can't find the calls that settle a visit by itself, since they only work after its
// start.
fn finish_a_visit(resident: TestClient, helper: TestClient, name: Str) {
  soon = Terms { ..tuesday(), starts: Clock.now() + 1m }
  job_id = quoted_job(resident, helper, "Lamp of {name}", 30, soon)
  visit_id = book(resident, job_id)
  wait(1m)
  helper.send(Server.settling.record(visit_id, job_id, true))
  household_id = helper.send(Server.bills.on_visit(visit_id))[0].household_id
  helper.send(Server.settling.set_paid(visit_id, household_id, true))
}

// Nor can it find those that have to name the households, or the time that's proposed. A neighbor
// who doesn't answer keeps the resident's yes from moving the visit.
fn move_a_visit(resident: TestClient, helper: TestClient, name: Str) {
  visit_id = book(resident, quoted_job(resident, helper, "Gate of {name}", 30))
  neighbor = new_resident("next-{name}", "{name} Street")
  _ = book(neighbor, quoted_job(neighbor, helper, "Wall of {name}", 30))
  household_ids = helper.send(Server.visits.one(visit_id)).sharers.map(it => it.household_id)
  roster = Roster { visit_id, household_ids }
  helper.send(Server.rounds.set_order(Seen.of(roster), household_ids.reversed()))
  helper.send(Server.proposals.propose(visit_id, thursday_at_two()))
  helper.send(Server.proposals.withdraw(visit_id, thursday_at_two()))
  helper.send(Server.proposals.propose(visit_id, thursday_at_two()))
  resident.send(Server.proposals.answer(visit_id, Seen.of(thursday_at_two()), :yes))
  shown = helper.send(Server.visits.one(visit_id)).possible_move else never
  helper.send(Server.proposals.move(Seen.of(shown)))
  helper.send(Server.proposals.propose(visit_id, thursday_at_two() + 24h))
}
