import calls { ExportCall }
import tasks
import test_tabs { BrowserTab, css }
import server/scenarios { becomes_true, kill, start, wait }
import ./bills
import ./main { play }
import ./proposals { RainyDay, rainy_day }
import ./testing/cast { new_helper, signed_in }
import ./testing/dates { tuesday }
import ./testing/steps { accepting, book, calling_off, quoted_job }

with scenarios

// Sam's visit is on Tuesday at 10:00. Ann (30 minutes), Bo (15) and Cy (12) joined in that order.
pub fn elm_street() -> RainyDay { rainy_day(fee: 60.00) }

// Returns the call for the households that Sam is shown now, which can be sent later. A name that
// isn't among them is sent as it is.
pub fn ordering(day: RainyDay, names: Str) -> ExportCall<()> {
  sharers = day.seen_by(day.sam).sharers
  roster = Roster { visit_id: day.visit_id, household_ids: sharers.map(it => it.household_id) }
  order = names.words().list().map(name => {
    sharers.first_where(sharer => sharer.name == "{name}'s house")?.household_id else Text(name)
  })

  Server.rounds.set_order(Seen.of(roster), order)
}

pub fn set_round(day: RainyDay, names: Str) { day.sam.send(ordering(day, names)) }

// Sam's cards, each with its time on a 24-hour clock.
pub fn times(day: RainyDay) -> Text {
  cards = day.sam.send(Server.bills.on_visit(day.visit_id))
  cards.map(bill => "{bill.household.cut('\'').0} {"{bill.expected}"[11..16]}").join(", ")
}

const as_joined = "Ann 10:00, Bo 10:30, Cy 10:45"

test "the times, the cards, the bar and the list follow the order, even after a restart"
    with test_tabs {
  play(() => {
    day = elm_street()
    expect times(day) == as_joined
    set_round(day, "Cy Ann Bo")
    if each(false, true) {
      kill()
      start([])
    }

    address: Text = "/visits/{day.visit_id}"
    for (person, time) in [(day.cy, "10:00"), (day.ann, "10:12"), (day.bo, "10:42")] {
      expect person.open_tab(address).is_visible("Around {time}\u{a0}AM")
    }

    expect day.sam.open_tab(address).texts(css(".bill h2"))
      == ["Cy's house", "Ann's house", "Bo's house"]
    dis = day.di.open_tab(address)
    expect dis.texts(css(".round li"))
      == ["Cy's house Shelf 12 min", "Ann's house Gate 30 min", "Bo's house Tap 15 min"]

    // Each part of the bar has the color of its house, and those stay as they joined.
    for page in [address, "/"] {
      dis.visit(page)
      expect dis.attribute(css(".bar .paint-2:nth-child(1)"), "style") == "width: 10%;"
      expect dis.attribute(css(".bar .paint-0:nth-child(2)"), "style") == "width: 25%;"
      expect dis.attribute(css(".bar .paint-1:nth-child(3)"), "style") == "width: 12.5%;"
      expect dis.texts(css(".houses .paint-2")) == ["$20.00 Cy's house"]
    }
  })
}

test "the odd cents stay with those who joined first" {
  play(() => {
    day = rainy_day(fee: 40.01)
    set_round(day, "Cy Bo Ann")
    expect day.sam.send(Server.bills.on_visit(day.visit_id)).map(bill => (bill.share, bill.total))
      == [(13.33, 25.33), (13.34, 28.34), (13.34, 43.34)]
  })
}

test "a household that joins or rejoins goes last, and one that adds a job keeps its turn" {
  play(() => {
    day = elm_street()
    set_round(day, "Cy Ann Bo")
    _ = book(day.di, quoted_job(day.di, day.sam, "Door", 20, none))
    expect times(day) == "Cy 10:00, Ann 10:12, Bo 10:42, Di 10:57"
    _ = book(day.cy, quoted_job(day.cy, day.sam, "Lamp", 10, none))
    expect times(day) == "Cy 10:00, Ann 10:22, Bo 10:52, Di 11:07"
    day.ann.send(Server.canceling.take_off(day.visit_id, day.gate))
    expect times(day) == "Cy 10:00, Bo 10:22, Di 10:37"
    _ = book(day.ann, day.gate)
    expect times(day) == "Cy 10:00, Bo 10:22, Di 10:37, Ann 10:57"
  })
}

test "an order that leaves a household out, repeats one or has a stranger is refused" {
  play(() => {
    day = elm_street()
    elsewhere = book(day.di, quoted_job(day.di, new_helper("Tess"), "Roof", 20))
    di = copy day.di.send(Server.bills.on_visit(elsewhere))[0].household_id
    for names in ["", "Cy Ann", "Cy Bo Bo", "Cy Bo Ann Bo", "Cy Ann {di}", "Cy Ann Bo {di}"] {
      expect day.sam.send(ordering(day, names)) fails e
        and e.message == "The order has to have each household on the visit once, and no other."
    }

    expect times(day) == as_joined
  })
}

test "only the visit's helper sets the order" {
  play(() => {
    day = elm_street()
    call = ordering(day, "Cy Ann Bo")
    expect day.ann.send(call) fails e and e.kind is :forbidden
    for outsider in [new_helper("Tess"), signed_in("admin")] {
      expect outsider.send(call) fails e and e.kind is :not_found
    }

    expect times(day) == as_joined
  })
}

const too_late = "The order can't be changed once the visit has started, or is off."

test "the order can be set until the start, and not from then" {
  play(() => {
    day = elm_street()
    wait(tuesday().starts - 5s - Clock.now())
    set_round(day, "Cy Ann Bo")
    late = ordering(day, "Ann Bo Cy")
    wait(tuesday().starts - Clock.now())
    expect day.sam.send(late) fails e and e.message == too_late
    expect times(day) == "Cy 10:00, Ann 10:12, Bo 10:42"
  })
}

test "a visit that's off has no order to set" {
  play(() => {
    day = elm_street()
    day.sam.send(calling_off(day.sam, day.visit_id))
    expect day.sam.send(ordering(day, "")) fails e and e.message == too_late
  })
}

const changed = "The households on this visit have changed. Have another look."

test "an order is refused if a household has come or gone since, but not if a job has" {
  play(() => {
    day = elm_street()
    stale = ordering(day, "Cy Ann Bo")
    _ = book(day.ann, quoted_job(day.ann, day.sam, "Lamp", 9, none))
    day.sam.send(stale)
    if each(false, true) {
      _ = book(day.di, quoted_job(day.di, day.sam, "Door", 20, none))
    } else {
      day.bo.send(Server.canceling.take_off(day.visit_id, day.tap))
    }

    expect day.sam.send(stale) fails e and e.message == changed
  })
}

test "a household that joins as the order is set is last, whichever comes first" {
  play(() => {
    day = elm_street()
    door = quoted_job(day.di, day.sam, "Door", 20, none)
    both = [day.sam.new_call(ordering(day, "Cy Ann Bo")), day.di.new_call(accepting(day.di, door))]
    replies = simulate(only: [], () => tasks.map_index(2, i => both[i].send()))
    ahead = if replies[0].status() == 200 { "Cy 10:00, Ann 10:12, Bo 10:42" } else { as_joined }
    expect times(day) == "{ahead}, Di 10:57"
  })
}

test "answers to a proposal outlast a new order, and the order outlasts the move" {
  play(() => {
    day = elm_street()
    day.propose()
    for person in [copy day.bo, copy day.cy] { person.send(day.answering(:yes)) }
    shown_before = day.moving()
    set_round(day, "Cy Ann Bo")
    expect day.seen_by(day.sam).sharers.map(sharer => sharer.reply) == [none, :yes, :yes]
    day.sam.send(shown_before)
    expect times(day) == "Cy 14:00, Bo 14:12"
    _ = book(day.ann, day.gate)
    expect times(day) == "Cy 14:00, Bo 14:12, Ann 14:27"
  })
}

fn choosing(day: RainyDay) -> BrowserTab {
  tab = day.sam.open_tab("/visits/{day.visit_id}")
  tab.click("Change the order")
  tab
}

fn move_cy_first_by_keys(tab: BrowserTab) {
  tab.focus(css(".turns li:nth-child(3) button"))
  for key in ["space", "up", "up", "space"] { tab.press(key) }
}

// From top to bottom, once the rows have stopped sliding. During a move, that's not the markup's
// order.
fn listed(tab: BrowserTab) -> Text {
  wait(1s)
  names = tab.texts(css(".turn strong"))
  names.sorted_by(name => tab.bounding_box(css(".turn strong", text: name)).y).join(", ")
}

test "a helper chooses an order by keyboard, and nothing changes until they save" with test_tabs {
  play(() => {
    day = elm_street()
    tab = choosing(day)
    expect tab.texts(css(".turn"))[0] == "Ann's house 12 Elm Street Gate 30 min"
    move_cy_first_by_keys(tab)
    expect listed(tab) == "Cy's house, Ann's house, Bo's house" and times(day) == as_joined
    tab.click("Cancel")
    tab.click("Change the order")
    expect listed(tab) == "Ann's house, Bo's house, Cy's house"

    move_cy_first_by_keys(tab)
    tab.click("Save the order")
    expect tab.count(css("dialog")) == 0 and times(day) == "Cy 10:00, Ann 10:12, Bo 10:42"
    expect tab.texts(css(".bill h2")) == ["Cy's house", "Ann's house", "Bo's house"]
    tab.click("Change the order")
    expect listed(tab) == "Cy's house, Ann's house, Bo's house"
  })
}

test "the order on the screen is saved, even if a household hasn't been put down" with test_tabs {
  play(() => {
    day = elm_street()
    tab = choosing(day)
    tab.click("Move Cy's house")
    for key in ["up", "up"] { tab.press(key) }
    expect listed(tab) == "Cy's house, Ann's house, Bo's house"
    press_with(tab, each(Hand.mouse, Hand.finger, Hand.keyboard), "Save the order")
    expect tab.count(css("dialog")) == 0 and times(day) == "Cy 10:00, Ann 10:12, Bo 10:42"
  })
}

test "doing just what the dialog says gives the round, by keyboard, mouse or finger"
    with test_tabs {
  play(() => {
    day = elm_street()
    tab = choosing(day)
    (cys_handle, first_row) = ("Move Cy's house", css(".turn strong", text: "Ann's house"))
    expect tab.has_text(css("dialog"), "press Space, use the arrow keys, and press Space again")
    match each(Hand.keyboard, Hand.mouse, Hand.finger) {
      :keyboard => {
        tab_to(tab, cys_handle)
        for key in ["space", "up", "up", "space"] { tab.press(key) }
        tab_to(tab, "Save the order")
        tab.press("enter")
      }
      :mouse => {
        if each(false, true) {
          tab.drag(cys_handle, first_row)
        } else {
          for target in [cys_handle, first_row] { tab.click(target) }
        }

        tab.click("Save the order")
      }
      :finger => {
        tab.finger_down(cys_handle, 10.0, 10.0)
        for y in [60.0, 5.0] { tab.finger_move(css(".turns"), 10.0, y) }
        tab.finger_up()
        tab.tap("Save the order")
      }
    }

    expect times(day) == "Cy 10:00, Ann 10:12, Bo 10:42"
  })
}

fn tab_to(tab: BrowserTab, target: Str) {
  for _ in 0..5 {
    if not tab.is_focused(target) { tab.press("tab") }
  }
}

test "Cancel saves nothing, even during a move" with test_tabs {
  play(() => {
    day = elm_street()
    tab = choosing(day)
    make(tab, :lift(:cy, :mouse, [:up, :up]))
    tab.click("Cancel")
    expect tab.count(css("dialog")) == 0 and times(day) == as_joined
  })
}

// A move adds a row for its gap, so rows are found by name.
table Row | label: Str {
  ann     | "Ann's house"
  bo      | "Bo's house"
  cy      | "Cy's house"
}

type Position = Int where 1 <= it <= 3
type Arrow = up | down

// `lift` presses a row's handle, and then some arrow keys.
type Gesture =
  | lift(Row, Hand, arrows: [Arrow; 2])
  | arrow(Arrow)
  | put_down
  | leave_list
  | choose_place(Row, is_touch: Bool)
  | drag(from: Position, to: Position)

type Hand = mouse | finger | keyboard
type Gestures = List<Gesture> where 1 <= it.size <= 4

fn press_with(tab: BrowserTab, hand: Hand, target: Str) {
  match hand {
    :mouse => tab.click(target)
    :finger => tab.tap(target)
    :keyboard => tab.press_in(target, "enter")
  }
}

fn make(tab: BrowserTab, gesture: Gesture) {
  match gesture {
    :lift(row, hand, arrows) => {
      press_with(tab, hand, "Move {row.label}")
      for arrow in arrows { tab.press(arrow.name) }
    }
    :arrow(arrow) => tab.press(arrow.name)
    :put_down => if tab.count(css(".turns :focus")) > 0 { tab.press("space") }
    :leave_list => tab.press("tab")
    :choose_place(row, is_touch) =>
      press_with(tab, if is_touch { :finger } else { :mouse }, css(".turn strong", text: row.label))
    :drag(from, to) => {
      height = tab.bounding_box(css(".turns")).height / 3.0
      tab.point_at(css(".turns"), 100.0, height * (F64(from) - 0.5))
      tab.pointer_down()
      tab.point_at(css(".turns"), 110.0, height * (F64(to) - 0.5))
      tab.pointer_up()
    }
  }

  wait(1s)
}

test "however a helper moves the households, the order that they see on saving is the round" (
  gestures: Gestures,
  hand: Hand,
) with test_tabs {
  set_time_limit(2m)
  play(() => {
    day = elm_street()
    tab = choosing(day)
    for gesture in gestures { make(tab, gesture) }
    seen = listed(tab)
    press_with(tab, hand, "Save the order")
    cards = day.sam.send(Server.bills.on_visit(day.visit_id))
    expect tab.count(css("dialog")) == 0 and cards.map(bill => bill.household).join(", ") == seen
  })
}

test "Escape puts back a household that's being moved, and keeps the rest of the order"
    with test_tabs {
  play(() => {
    tab = choosing(elm_street())
    move_cy_first_by_keys(tab)
    for key in ["space", "down", "escape"] { tab.press(key) }
    expect listed(tab) == "Cy's house, Ann's house, Bo's house"
  })
}

test "a helper chooses an order by tapping on a phone" with test_tabs {
  play(() => {
    day = elm_street()
    tab = choosing(day)
    tab.resize(390, 800)
    tab.tap(css(".turns li:nth-child(3) button"))
    tab.tap(css(".turn strong", text: "Ann's house"))
    tab.tap("Save the order")
    expect times(day) == "Cy 10:00, Ann 10:12, Bo 10:42"
  })
}

test "a helper is refused if someone joins while they choose, and is shown all four"
    with test_tabs {
  play(() => {
    day = elm_street()
    (door, tab) = (quoted_job(day.di, day.sam, "Door", 20, none), choosing(day))
    move_cy_first_by_keys(tab)
    if each(false, true) {
      _ = book(day.di, door)
      wait(5s)
      tab.click("Save the order")
      expect tab.screen().contains("changed")
    } else {
      tab.set_network(:late_request(2s))
      tab.click("Save the order")
      _ = book(day.di, door)
      expect becomes_true(10s, () => tab.is_visible(changed))
      tab.set_network(:ok)
    }

    wait(10s)
    expect times(day) == "{as_joined}, Di 10:57"
    expect listed(tab) == "Cy's house, Ann's house, Bo's house, Di's house"
    tab.click("Save the order")
    expect times(day) == "Cy 10:00, Ann 10:12, Bo 10:42, Di 10:57"
  })
}

test "only the helper is offered the order, and only before the start" with test_tabs {
  play(() => {
    day = elm_street()
    anns = day.ann.open_tab("/visits/{day.visit_id}")
    expect not anns.is_visible("Change the order")
    anns.close()
    wait(tuesday().starts - Clock.now())
    expect not day.sam.open_tab("/visits/{day.visit_id}").is_visible("Change the order")
  })
}
