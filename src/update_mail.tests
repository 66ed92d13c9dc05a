import server/scenarios {
  Checkpoint, OutgoingCall, anonymous, checkpoint, kill, set_peer, start, wait,
}
import ./canceling
import ./main { play }
import ./reset
import ./settling
import ./testing/cast { new_helper, new_resident }
import ./testing/dates { thursday_at_ten }
import ./testing/scene { Scene, visit_for_one, visit_for_three }
import ./testing/steps { book, calling_off, catch_up, quoted_job, retimed, send_quote }
import ./updates

with scenarios

// Ann is alone on a visit with a $40 fee, hasn't read about her quote, and has had no mail for an
// hour. Bo's tap fits the visit.
fn before_the_flood() -> Scene {
  scene = visit_for_one(tap_minutes: 30)
  wait(61m)
  scene
}

fn join_and_leave(scene: Scene, times: Int) {
  for _ in 0..times {
    _ = book(scene.bo, scene.tap)
    wait(10s)
    scene.bo.send(Server.canceling.take_off(scene.visit_id, scene.tap))
    wait(10s)
  }
}

fn mail_to(name: Str, since: Checkpoint) -> List<OutgoingCall> {
  since.outgoing_calls("MAIL {name}@example.com")
}

fn names_the_limit(email: OutgoingCall) -> Bool { email.contains("20 updates in an hour") }

test "a neighbor who joins and leaves 30 times gets nobody more than 20 emails" {
  play(() => {
    (scene, since) = (before_the_flood(), checkpoint())
    join_and_leave(scene, 30)
    for name in ["Ann", "Sam"] {
      expect mail_to(name, since).size == 20
      expect mail_to(name, since).find_where(names_the_limit) == 19
    }

    scene.sam.send(calling_off(scene.sam, scene.visit_id))
    wait(1m)
    expect mail_to("Ann", since).size == 21 and mail_to("Ann", since)[20].contains("visit is off")
    expect not names_the_limit(mail_to("Ann", since)[20])
    anonymous().send(Server.reset.send_link("Ann@example.com"))
    wait(2h)
    expect mail_to("Ann", since).size == 22 and mail_to("Ann", since)[21].contains("/reset#")

    send_quote(scene.sam, scene.gate, 25.00, 30)
    wait(1m)
    expect mail_to("Ann", since).size == 23 and mail_to("Ann", since)[22].contains("sent a quote")
  })
}

test "a neighbor who joins and leaves 30 times doesn't push other updates out" {
  play(() => {
    scene = before_the_flood()
    join_and_leave(scene, 30)
    expect scene.ann.send(Server.updates.list()).map(update => update.text) == [
      "A neighbor left Sam's visit. Your share of the fee is now $40.00.",
      "Sam sent a quote for “Gate”.",
    ]
  })
}

type Trouble = no_trouble | relay_down | restart
type Count = Int where 0 <= it <= 15
type Pause = Int where 1 <= it <= 70

// Ann gets up to 15 updates, and then some minutes pass. It's `fewer` that's drawn, since generated
// numbers are mostly small.
data Burst { fewer: Count, minutes: Pause, trouble: Trouble }

test "whenever updates come, no hour has over 20 emails, and the 20th says so" (
  bursts: [Burst; 4],
) {
  set_time_limit(5m)
  play(() => expect_limit_is_kept(bursts))
}

test "mail that piles up while the relay is down keeps to the limit when it's back" {
  play(() => expect_limit_is_kept([Burst { fewer: 0, minutes: 70, trouble: :relay_down }; 3]))
}

fn expect_limit_is_kept(bursts: [Burst]) {
  (ann, sam, since) = (new_resident("Ann"), new_helper("Sam"), checkpoint())
  for burst in bursts {
    set_peer("smtp", if burst.trouble is :relay_down { :down } else { :ok }, optional: true)
    for _ in burst.fewer..15 { _ = quoted_job(ann, sam, "Gate", 30) }
    wait(1m * burst.minutes)
    if burst.trouble is :restart {
      kill()
      start([])
    }
  }

  set_peer("smtp", :ok, optional: true)
  wait(1h)
  sent = mail_to("Ann", since)
  expect sent.size >= min(20, bursts.sum(burst => 15 - burst.fewer))
  for n, email in sent {
    in_its_hour = sent[..=n].count(other => email.at - other.at < 1h.ms())
    expect in_its_hour < 20 or (in_its_hour == 20 and names_the_limit(email))

    // An email is written a moment before the relay gets it.
    expect not names_the_limit(email) or (n >= 19 and email.at - sent[n - 19].at < (1h + 1s).ms())
  }
}

test "a call-off doesn't count toward the limit, and nor does account mail" {
  play(() => {
    (scene, since) = (before_the_flood(), checkpoint())
    scene.sam.send(calling_off(scene.sam, scene.visit_id))
    anonymous().send(Server.reset.send_link("Ann@example.com"))
    wait(1m)
    for _ in 0..21 { _ = quoted_job(scene.ann, scene.sam, "Lamp", 30) }
    wait(1m)
    expect mail_to("Ann", since).size == 22
    expect scene.ann.send(Server.updates.list()).count(it => it.text.contains("Lamp")) == 21
  })
}

test "past the limit, a no-show is mailed to the household, but not to the helper" {
  play(() => {
    Scene { ann, bo, sam, visit_id, gate, tap, .. } = before_the_flood()
    _ = book(bo, tap)
    wait(27h)
    since = checkpoint()
    for _ in 0..20 {
      _ = book(ann, quoted_job(ann, sam, "Lamp", 5, thursday_at_ten()))
    }

    wait(1m)

    ann.send(Server.settling.record(visit_id, gate, false))
    bo.send(Server.settling.record(visit_id, tap, false))
    wait(1m)
    expect mail_to("Ann", since).size == 21 and mail_to("Sam", since).size == 20
  })
}

test "past the limit, a household is mailed a move but no proposal, and the helper neither" {
  play(() => {
    (scene, comes_along) = (visit_for_three(), each(false, true))
    wait(61m)
    since = checkpoint()
    for _ in 0..20 {
      _ = book(scene.bo, quoted_job(scene.bo, scene.sam, "Lamp", 1, none))
    }

    wait(1m)
    scene.propose()
    wait(1m)
    expect mail_to("Bo", since).size == 20 and mail_to("Ann", since)[0].contains("proposes moving")

    scene.bo.send(scene.replying(if comes_along { :yes } else { :no }))
    for person in [copy scene.ann, copy scene.cy] { person.send(scene.replying(:yes)) }
    if not comes_along { scene.sam.send(scene.moving()) }
    wait(1m)
    expect mail_to("Bo", since).size == 21 and mail_to("Bo", since)[20].contains("has moved")
    expect mail_to("Sam", since).size == 20
  })
}

// Nobody has set an order, so the visit is just as one that was saved before there were turns.
test "an update on a time counts toward the limit, and isn't mailed past it" {
  play(() => {
    scene = visit_for_three(fee: 60.00)
    wait(61m)
    since = checkpoint()
    for _ in 0..20 { _ = quoted_job(scene.bo, scene.sam, "Lamp", 1, none) }
    wait(1m)
    _ = book(scene.ann, quoted_job(scene.ann, scene.sam, "Shed", 40, none))
    wait(1m)
    expect scene.times() == "Ann 10:00, Bo 11:10, Cy 11:25"
    expect mail_to("Bo", since).size == 20 and catch_up(scene.bo).last() == retimed
    expect mail_to("Cy", since).size == 1 and mail_to("Cy", since)[0].contains("a different time")

    for _ in 0..20 { _ = quoted_job(scene.cy, scene.sam, "Lamp", 1, none) }
    wait(1m)
    expect mail_to("Cy", since).size == 20
  })
}
