// The street on which most tests are played, at each stage of filling a visit.
import calls { ExportCall, Seen }
import server/scenarios { TestClient }
import ../../share/money { Price, Usd }
import ../../share/terms { Minutes, Terms }
import ../bills
import ../proposals
import ../rounds
import ../visit { Roster, YesOrNo }
import ../visits { SharedVisit }
import ./cast { new_helper, new_resident }
import ./dates { thursday_at_two, tuesday }
import ./steps { book, catch_up, post_job, quoted_job, send_quote }

// Ann, Bo, Cy and Di are neighbors on Elm Street, and Sam is a helper. `gate` is the id of Ann's
// job, and `tap` of Bo's. `visit_id` is empty until Ann has booked.
pub data Scene {
  ann: TestClient,
  bo: TestClient,
  cy: TestClient,
  di: TestClient,
  sam: TestClient,
  gate: Text,
  tap: Text,
  visit_id: Text = "",
}

// ## Stages
// Each builds on the one above it. A job costs a dollar for each of its minutes.

pub fn before_any_quote() -> Scene {
  [ann, bo, cy, di] = ["Ann", "Bo", "Cy", "Di"].map(name => new_resident(name)) else never
  (gate, tap) = (post_job(ann, "Gate"), post_job(bo, "Tap"))
  Scene { ann, bo, cy, di, sam: new_helper("Sam"), gate, tap }
}

// Ann books Sam for her gate. He has quoted for Bo's tap too, and offered no visit for it.
pub fn visit_for_one(
  terms: Terms = tuesday(),
  gate_minutes: Minutes = 30,
  tap_minutes: Minutes = 15,
) -> Scene {
  var scene = before_any_quote()
  send_quote(scene.sam, scene.gate, Usd.units(gate_minutes * 100), gate_minutes, terms)
  send_quote(scene.sam, scene.tap, Usd.units(tap_minutes * 100), tap_minutes, none)
  scene.visit_id = book(scene.ann, scene.gate)
  scene
}

// On Tuesday at 10:00 AM, Ann's gate takes 30 minutes. Bo joins with 15, and then Cy with 12 for a
// shelf. Unless it's given, the fee leaves two odd cents.
pub fn visit_for_three(fee: Price = 40.01) -> Scene {
  scene = visit_for_one(tuesday(fee))
  _ = book(scene.bo, scene.tap)
  _ = book(scene.cy, quoted_job(scene.cy, scene.sam, "Shelf", 12, none))
  scene
}

// The fee is $40, and Ann adds a lamp for $9.
pub fn visit_with_four_jobs() -> Scene {
  scene = visit_for_three(fee: 40.00)
  _ = book(scene.ann, quoted_job(scene.ann, scene.sam, "Lamp", 9))
  scene
}

// ## What people see

pub fn Scene.seen_by(self, person: TestClient) -> SharedVisit {
  person.send(Server.visits.one(@visit_id))
}

// Returns what was new to Ann, Bo, Cy, Di and Sam.
pub fn Scene.catch_everyone_up(self) -> List<List<Text>> {
  [@ann, @bo, @cy, @di, @sam].map(person => catch_up(person))
}

// ## Proposing a time

pub fn Scene.proposing(self, starts: Moment = thursday_at_two()) -> ExportCall<()> {
  Server.proposals.propose(@visit_id, starts)
}

pub fn Scene.propose(self, starts: Moment = thursday_at_two()) { @sam.send(@proposing(starts)) }

pub fn Scene.withdrawing(self) -> ExportCall<()> {
  Server.proposals.withdraw(@visit_id, thursday_at_two())
}

pub fn Scene.replying(self, reply: YesOrNo, starts: Moment = thursday_at_two()) -> ExportCall<()> {
  Server.proposals.answer(@visit_id, Seen.of(starts), reply)
}

// Returns the call for the move that Sam is shown now, which can be sent later.
pub fn Scene.moving(self) -> ExportCall<()> {
  Server.proposals.move(Seen.of(@seen_by(@sam).possible_move else panic("nobody has said yes")))
}

// ## The round

// Returns the call for the households that Sam is shown now, which can be sent later. A name that
// isn't among them is sent as it is.
pub fn Scene.ordering(self, names: Str) -> ExportCall<()> {
  sharers = @seen_by(@sam).sharers
  roster = Roster { visit_id: @visit_id, household_ids: sharers.map(it => it.household_id) }
  order = names.words().list().map(name => {
    sharers.first_where(sharer => sharer.name == "{name}'s house")?.household_id else Text(name)
  })

  Server.rounds.set_order(Seen.of(roster), order)
}

pub fn Scene.set_round(self, names: Str) { @sam.send(@ordering(names)) }

// Sam's cards, each with its time on a 24-hour clock.
pub fn Scene.times(self) -> Text {
  cards = @sam.send(Server.bills.on_visit(@visit_id))
  cards.map(bill => "{bill.household.cut('\'').0} {"{bill.expected}"[11..16]}").join(", ")
}
