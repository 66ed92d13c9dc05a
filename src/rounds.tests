import tasks
import test_tabs { BrowserTab, css }
import server/scenarios { becomes_true, kill, start, wait }
import ./bills
import ./canceling
import ./main { play }
import ./testing/cast { new_helper, signed_in }
import ./testing/dates { tuesday }
import ./testing/scene { Scene, visit_for_one, visit_for_three }
import ./testing/steps { accepting, book, calling_off, quoted_job }

with scenarios

const as_joined = "Ann 10:00, Bo 10:30, Cy 10:45"

test "the times, the cards, the bar and the list follow the order, even after a restart"
    with test_tabs {
  play(() => {
    scene = visit_for_three(fee: 60.00)
    expect scene.times() == as_joined
    scene.set_round("Cy Ann Bo")
    if each(false, true) {
      kill()
      start([])
    }

    address: Text = "/visits/{scene.visit_id}"
    for (person, time) in [(scene.cy, "10:00"), (scene.ann, "10:12"), (scene.bo, "10:42")] {
      expect person.open_tab(address).is_visible("Around {time}\u{a0}AM")
    }

    expect scene.sam.open_tab(address).texts(css(".bill h2"))
      == ["Cy's house", "Ann's house", "Bo's house"]
    dis = scene.di.open_tab(address)
    expect dis.texts(css(".round li"))
      == ["Cy's house Shelf 12 min", "Ann's house Gate 30 min", "Bo's house Tap 15 min"]

    // Each part of the bar has the color of its house, and those stay as they joined.
    for page in [address, "/"] {
      dis.visit(page)
      expect dis.attribute(css(".bar .paint-2:nth-child(1)"), "style") == "width: 10%;"
      expect dis.attribute(css(".bar .paint-0:nth-child(2)"), "style") == "width: 25%;"
      expect dis.attribute(css(".bar .paint-1:nth-child(3)"), "style") == "width: 12.5%;"
      expect dis.texts(css(".houses .paint-2")) == ["$20.00 Cy's house"]
    }
  })
}

test "the odd cents stay with those who joined first" {
  play(() => {
    scene = visit_for_three(fee: 40.01)
    scene.set_round("Cy Bo Ann")
    expect scene.sam.send(Server.bills.on_visit(scene.visit_id))
        .map(bill => (bill.share, bill.total))
      == [(13.33, 25.33), (13.34, 28.34), (13.34, 43.34)]
  })
}

test "a household that joins or rejoins goes last, and one that adds a job keeps its turn" {
  play(() => {
    scene = visit_for_three(fee: 60.00)
    scene.set_round("Cy Ann Bo")
    _ = book(scene.di, quoted_job(scene.di, scene.sam, "Door", 20, none))
    expect scene.times() == "Cy 10:00, Ann 10:12, Bo 10:42, Di 10:57"
    _ = book(scene.cy, quoted_job(scene.cy, scene.sam, "Lamp", 10, none))
    expect scene.times() == "Cy 10:00, Ann 10:22, Bo 10:52, Di 11:07"
    scene.ann.send(Server.canceling.take_off(scene.visit_id, scene.gate))
    expect scene.times() == "Cy 10:00, Bo 10:22, Di 10:37"
    _ = book(scene.ann, scene.gate)
    expect scene.times() == "Cy 10:00, Bo 10:22, Di 10:37, Ann 10:57"
  })
}

test "an order that leaves a household out, repeats one or has a stranger is refused" {
  play(() => {
    scene = visit_for_three(fee: 60.00)
    elsewhere = book(scene.di, quoted_job(scene.di, new_helper("Tess"), "Roof", 20))
    di = copy scene.di.send(Server.bills.on_visit(elsewhere))[0].household_id
    for names in ["", "Cy Ann", "Cy Bo Bo", "Cy Bo Ann Bo", "Cy Ann {di}", "Cy Ann Bo {di}"] {
      expect scene.sam.send(scene.ordering(names)) fails e
        and e.message == "The order has to have each household on the visit once, and no other."
    }

    expect scene.times() == as_joined
  })
}

test "only the visit's helper sets the order" {
  play(() => {
    scene = visit_for_three(fee: 60.00)
    call = scene.ordering("Cy Ann Bo")
    expect scene.ann.send(call) fails e and e.kind is :forbidden
    for outsider in [new_helper("Tess"), signed_in("admin")] {
      expect outsider.send(call) fails e and e.kind is :not_found
    }

    expect scene.times() == as_joined
  })
}

const too_late = "The order can't be changed once the visit has started, or is off."

test "the order can be set until the start, and not from then" {
  play(() => {
    scene = visit_for_three(fee: 60.00)
    wait(tuesday().starts - 5s - Clock.now())
    scene.set_round("Cy Ann Bo")
    late = scene.ordering("Ann Bo Cy")
    wait(tuesday().starts - Clock.now())
    expect scene.sam.send(late) fails e and e.message == too_late
    expect scene.times() == "Cy 10:00, Ann 10:12, Bo 10:42"
  })
}

test "a visit that's off has no order to set" {
  play(() => {
    scene = visit_for_three(fee: 60.00)
    scene.sam.send(calling_off(scene.sam, scene.visit_id))
    expect scene.sam.send(scene.ordering("")) fails e and e.message == too_late
  })
}

const changed = "The households on this visit have changed. Have another look."

test "an order is refused if a household has come or gone since, but not if a job has" {
  play(() => {
    scene = visit_for_three(fee: 60.00)
    stale = scene.ordering("Cy Ann Bo")
    _ = book(scene.ann, quoted_job(scene.ann, scene.sam, "Lamp", 9, none))
    scene.sam.send(stale)
    if each(false, true) {
      _ = book(scene.di, quoted_job(scene.di, scene.sam, "Door", 20, none))
    } else {
      scene.bo.send(Server.canceling.take_off(scene.visit_id, scene.tap))
    }

    expect scene.sam.send(stale) fails e and e.message == changed
  })
}

test "a household that joins as the order is set is last, whichever comes first" {
  play(() => {
    scene = visit_for_three(fee: 60.00)
    door = quoted_job(scene.di, scene.sam, "Door", 20, none)
    both = [
      scene.sam.new_call(scene.ordering("Cy Ann Bo")),
      scene.di.new_call(accepting(scene.di, door)),
    ]
    replies = simulate(only: [], () => tasks.map_index(2, i => both[i].send()))
    ahead = if replies[0].status() == 200 { "Cy 10:00, Ann 10:12, Bo 10:42" } else { as_joined }
    expect scene.times() == "{ahead}, Di 10:57"
  })
}

test "answers to a proposal outlast a new order, and the order outlasts the move" {
  play(() => {
    scene = visit_for_three(fee: 60.00)
    scene.propose()
    for person in [copy scene.bo, copy scene.cy] { person.send(scene.replying(:yes)) }
    shown_before = scene.moving()
    scene.set_round("Cy Ann Bo")
    expect scene.seen_by(scene.sam).sharers.map(sharer => sharer.reply) == [none, :yes, :yes]
    scene.sam.send(shown_before)
    expect scene.times() == "Cy 14:00, Bo 14:12"
    _ = book(scene.ann, scene.gate)
    expect scene.times() == "Cy 14:00, Bo 14:12, Ann 14:27"
  })
}

fn choosing(scene: Scene) -> BrowserTab {
  tab = scene.sam.open_tab("/visits/{scene.visit_id}")
  tab.click("Change the order")
  tab
}

fn move_cy_first_by_keys(tab: BrowserTab) {
  tab.focus(css(".turns li:nth-child(3) button"))
  for key in ["space", "up", "up", "space"] { tab.press(key) }
}

// From top to bottom, once the rows have stopped sliding. During a move, that's not the markup's
// order.
fn listed(tab: BrowserTab) -> Text {
  wait(1s)
  names = tab.texts(css(".turn strong"))
  names.sorted_by(name => tab.bounding_box(css(".turn strong", text: name)).y).join(", ")
}

test "a helper chooses an order by keyboard, and nothing changes until they save" with test_tabs {
  play(() => {
    scene = visit_for_three(fee: 60.00)
    tab = choosing(scene)
    expect tab.texts(css(".turn"))[0] == "Ann's house 12 Elm Street Gate 30 min"
    move_cy_first_by_keys(tab)
    expect listed(tab) == "Cy's house, Ann's house, Bo's house" and scene.times() == as_joined
    tab.click("Cancel")
    tab.click("Change the order")
    expect listed(tab) == "Ann's house, Bo's house, Cy's house"

    move_cy_first_by_keys(tab)
    tab.click("Save the order")
    expect tab.count(css("dialog")) == 0 and scene.times() == "Cy 10:00, Ann 10:12, Bo 10:42"
    expect tab.texts(css(".bill h2")) == ["Cy's house", "Ann's house", "Bo's house"]
    tab.click("Change the order")
    expect listed(tab) == "Cy's house, Ann's house, Bo's house"
  })
}

test "the order on the screen is saved, even if a household hasn't been put down" with test_tabs {
  play(() => {
    scene = visit_for_three(fee: 60.00)
    tab = choosing(scene)
    tab.click("Move Cy's house")
    for key in ["up", "up"] { tab.press(key) }
    expect listed(tab) == "Cy's house, Ann's house, Bo's house"
    press_with(tab, each(Hand.mouse, Hand.finger, Hand.keyboard), "Save the order")
    expect tab.count(css("dialog")) == 0 and scene.times() == "Cy 10:00, Ann 10:12, Bo 10:42"
  })
}

test "doing just what the dialog says gives the round, by keyboard, mouse or finger"
    with test_tabs {
  play(() => {
    scene = visit_for_three(fee: 60.00)
    tab = choosing(scene)
    (cys_handle, first_row) = ("Move Cy's house", css(".turn strong", text: "Ann's house"))
    expect tab.has_text(css("dialog"), "press Space, use the arrow keys, and press Space again")
    match each(Hand.keyboard, Hand.mouse, Hand.finger) {
      :keyboard => {
        tab_to(tab, cys_handle)
        for key in ["space", "up", "up", "space"] { tab.press(key) }
        tab_to(tab, "Save the order")
        tab.press("enter")
      }
      :mouse => {
        if each(false, true) {
          tab.drag(cys_handle, first_row)
        } else {
          for target in [cys_handle, first_row] { tab.click(target) }
        }

        tab.click("Save the order")
      }
      :finger => {
        tab.finger_down(cys_handle, 10.0, 10.0)
        for y in [60.0, 5.0] { tab.finger_move(css(".turns"), 10.0, y) }
        tab.finger_up()
        tab.tap("Save the order")
      }
    }

    expect scene.times() == "Cy 10:00, Ann 10:12, Bo 10:42"
  })
}

fn tab_to(tab: BrowserTab, target: Str) {
  for _ in 0..5 {
    if not tab.is_focused(target) { tab.press("tab") }
  }
}

test "Cancel saves nothing, even during a move" with test_tabs {
  play(() => {
    scene = visit_for_three(fee: 60.00)
    tab = choosing(scene)
    make(tab, :lift(:cy, :mouse, [:up, :up]))
    tab.click("Cancel")
    expect tab.count(css("dialog")) == 0 and scene.times() == as_joined
  })
}

// A move adds a row for its gap, so rows are found by name.
table Row | label: Str {
  ann     | "Ann's house"
  bo      | "Bo's house"
  cy      | "Cy's house"
}

type Position = Int where 1 <= it <= 3
type Arrow = up | down

// `lift` presses a row's handle, and then some arrow keys.
type Gesture =
  | lift(Row, Hand, arrows: [Arrow; 2])
  | arrow(Arrow)
  | put_down
  | leave_list
  | choose_place(Row, is_touch: Bool)
  | drag(from: Position, to: Position)

type Hand = mouse | finger | keyboard
type Gestures = List<Gesture> where 1 <= it.size <= 4

fn press_with(tab: BrowserTab, hand: Hand, target: Str) {
  match hand {
    :mouse => tab.click(target)
    :finger => tab.tap(target)
    :keyboard => tab.press_in(target, "enter")
  }
}

fn make(tab: BrowserTab, gesture: Gesture) {
  match gesture {
    :lift(row, hand, arrows) => {
      press_with(tab, hand, "Move {row.label}")
      for arrow in arrows { tab.press(arrow.name) }
    }
    :arrow(arrow) => tab.press(arrow.name)
    :put_down => if tab.count(css(".turns :focus")) > 0 { tab.press("space") }
    :leave_list => tab.press("tab")
    :choose_place(row, is_touch) =>
      press_with(tab, if is_touch { :finger } else { :mouse }, css(".turn strong", text: row.label))
    :drag(from, to) => {
      height = tab.bounding_box(css(".turns")).height / 3.0
      tab.point_at(css(".turns"), 100.0, height * (F64(from) - 0.5))
      tab.pointer_down()
      tab.point_at(css(".turns"), 110.0, height * (F64(to) - 0.5))
      tab.pointer_up()
    }
  }

  wait(1s)
}

test "however a helper moves the households, the order that they see on saving is the round" (
  gestures: Gestures,
  hand: Hand,
) with test_tabs {
  set_time_limit(2m)
  play(() => {
    scene = visit_for_three(fee: 60.00)
    tab = choosing(scene)
    for gesture in gestures { make(tab, gesture) }
    seen = listed(tab)
    press_with(tab, hand, "Save the order")
    cards = scene.sam.send(Server.bills.on_visit(scene.visit_id))
    expect tab.count(css("dialog")) == 0 and cards.map(bill => bill.household).join(", ") == seen
  })
}

test "Escape puts back a household that's being moved, and keeps the rest of the order"
    with test_tabs {
  play(() => {
    tab = choosing(visit_for_three(fee: 60.00))
    move_cy_first_by_keys(tab)
    for key in ["space", "down", "escape"] { tab.press(key) }
    expect listed(tab) == "Cy's house, Ann's house, Bo's house"
  })
}

test "a helper chooses an order by tapping on a phone" with test_tabs {
  play(() => {
    scene = visit_for_three(fee: 60.00)
    tab = choosing(scene)
    tab.resize(390, 800)
    tab.tap(css(".turns li:nth-child(3) button"))
    tab.tap(css(".turn strong", text: "Ann's house"))
    tab.tap("Save the order")
    expect scene.times() == "Cy 10:00, Ann 10:12, Bo 10:42"
  })
}

test "a helper is refused if someone joins while they choose, and is shown all four"
    with test_tabs {
  play(() => {
    scene = visit_for_three(fee: 60.00)
    (door, tab) = (quoted_job(scene.di, scene.sam, "Door", 20, none), choosing(scene))
    move_cy_first_by_keys(tab)
    if each(false, true) {
      _ = book(scene.di, door)
      wait(5s)
      tab.click("Save the order")
      expect tab.screen().contains("changed")
    } else {
      tab.set_network(:late_request(2s))
      tab.click("Save the order")
      _ = book(scene.di, door)
      expect becomes_true(10s, () => tab.is_visible(changed))
      tab.set_network(:ok)
    }

    wait(10s)
    expect scene.times() == "{as_joined}, Di 10:57"
    expect listed(tab) == "Cy's house, Ann's house, Bo's house, Di's house"
    tab.click("Save the order")
    expect scene.times() == "Cy 10:00, Ann 10:12, Bo 10:42, Di 10:57"
  })
}

test "only the helper is offered the order, and only before the start" with test_tabs {
  play(() => {
    scene = visit_for_three(fee: 60.00)
    anns = scene.ann.open_tab("/visits/{scene.visit_id}")
    expect not anns.is_visible("Change the order")
    anns.close()
    wait(tuesday().starts - Clock.now())
    expect not scene.sam.open_tab("/visits/{scene.visit_id}").is_visible("Change the order")
  })
}

test "the order is offered only while there are two households to put in order" with test_tabs {
  play(() => {
    Scene { bo, sam, visit_id, tap, .. } = visit_for_one()
    tab = sam.open_tab("/visits/{visit_id}")
    expect tab.is_visible("Propose a new time") and not tab.is_visible("Change the order")
    _ = book(bo, tap)
    wait(5s)
    expect tab.is_visible("Change the order")
    bo.send(Server.canceling.take_off(visit_id, tap))
    wait(5s)
    expect tab.is_visible("Propose a new time") and not tab.is_visible("Change the order")
  })
}
