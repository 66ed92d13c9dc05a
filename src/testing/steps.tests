// What people do in a scene, by the calls that their pages would send. A name that ends in -ing
// returns the call without sending it.
import calls { ExportCall, Seen }
import server/scenarios { TestClient }
import ../../share/job_details { JobDetails }
import ../../share/money { Price, Usd }
import ../../share/terms { Minutes, Terms }
import ../../share/words { Title }
import ../answers
import ../bills
import ../board
import ../booking
import ../canceling
import ../choices { Choice }
import ../jobs
import ../quotes { Request }
import ../state { Quote }
import ../updates
import ../visit { Roster }
import ../visits
import ./dates { tuesday }

pub fn post_job(resident: TestClient, title: Title) -> Text {
  resident.send(Server.jobs.post(JobDetails { title }))
}

pub fn request_for(helper: TestClient, job_id: Str) -> Seen<Request> {
  job = helper.send(Server.board.listing(job_id)).job
  Seen.of(Request { job_id, details: job.details, quote: job.quote })
}

pub fn send_quote(
  helper: TestClient,
  job_id: Str,
  price: Price,
  minutes: Minutes,
  offer: Terms? = tuesday(),
) {
  helper.send(Server.quotes.send(request_for(helper, job_id), Quote { price, minutes, offer }))
}

// Posts a job, has the helper quote a dollar a minute for it, and returns its id.
pub fn quoted_job(
  resident: TestClient,
  helper: TestClient,
  title: Title,
  minutes: Minutes,
  offer: Terms? = tuesday(),
) -> Text {
  id = post_job(resident, title)
  send_quote(helper, id, Usd.units(minutes * 100), minutes, offer)
  id
}

pub fn choices_for(resident: TestClient, job_id: Str) -> List<Choice> {
  resident.send(Server.answers.on_job(job_id)).flat_map(quote => quote.choices)
}

// Returns the call for the first choice that the resident has now, which can be sent later.
pub fn accepting(resident: TestClient, job_id: Str) -> ExportCall<Text> {
  choice = copy choices_for(resident, job_id)[0]
  Server.booking.accept(Seen.of(choice.deal), choice.share)
}

// Returns the visit's id.
pub fn book(resident: TestClient, job_id: Str) -> Text {
  resident.send(accepting(resident, job_id))
}

pub fn calling_off(helper: TestClient, visit_id: Str) -> ExportCall<()> {
  household_ids =
    helper.send(Server.visits.one(visit_id)).sharers.map(sharer => sharer.household_id)
  Server.canceling.call_off(Seen.of(Roster { visit_id, household_ids }))
}

// The total of each bill on the visit that they're shown.
pub fn totals(person: TestClient, visit_id: Str) -> List<Usd> {
  person.send(Server.bills.on_visit(visit_id)).map(bill => bill.total)
}

// Returns what's new, oldest first, and marks it as read.
pub fn catch_up(person: TestClient) -> List<Text> {
  unread = person.send(Server.updates.list()).filter(update => update.is_new)
  if unread.first() is some(newest) { person.send(Server.updates.mark_read(newest.id)) }
  unread.reversed().map(update => update.text)
}

// What a household is told when its "Around" time changes.
pub const retimed = "Sam now expects to reach you at a different time. See the visit for when."
