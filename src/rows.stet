// The rows in State's tables, and their indexes. A visit and a street have their own files.
part of state

// A form shows the message that follows each `where`.
pub type UserName = Text
  where not it.is_blank() and it.char_count() <= 100, "Enter a name of up to 100 characters."

pub data Profile { about: Remark, phone: Phone }
pub data Helper { profile: Profile, since: Moment }

pub data StreetIndexes { spelling: store.Index<Text> }

pub StreetIndexes is store.Indexes<Text, Place> {
  fn add_keys(edit self, _id: Text, place: Place) { @spelling.add(street_names.key_of(place)) }
}

pub data Household { name: Name, street_id: Text }

pub data HouseholdIndexes { street: store.Index<Text> }

pub HouseholdIndexes is store.Indexes<Text, Household> {
  fn add_keys(edit self, _id: Text, household: Household) { @street.add(household.street_id) }
}

pub data ResidentIndexes { household: store.Index<Text> }

pub ResidentIndexes is store.Indexes<Text, Text> {
  fn add_keys(edit self, _user_id: Text, household_id: Text) { @household.add(household_id) }
}

pub data Invitation { code_hash: [u8; 32], expires: Moment }

pub data InvitationIndexes { code_hash: store.Index<[u8; 32]> }

pub InvitationIndexes is store.Indexes<Text, Invitation> {
  fn add_keys(edit self, _household_id: Text, invitation: Invitation) {
    @code_hash.add_unique(invitation.code_hash)
  }
}

// How to find a household and get in.
pub data Doorstep { number: Name, phone: Phone, directions: Remark }

// A job is open until it has a `visit_id`.
pub data Job {
  household_id: Text,
  street_id: Text,
  details: JobDetails,
  posted: Moment,
  visit_id: Text? = none,
}

pub data JobIndexes { household: store.Index<Text>, open_on_street: store.Index<Text> }

pub JobIndexes is store.Indexes<Text, Job> {
  fn add_keys(edit self, _id: Text, job: Job) {
    @household.add(job.household_id)
    if job.visit_id is none { @open_on_street.add(job.street_id) }
  }
}

// `offer` is the visit that the helper would make for this job. With none, they'll only do it while
// they're on the street anyway.
pub data Quote { price: Price, minutes: Minutes, note: Remark = "", offer: Terms? }

pub Quote is Json

pub data QuoteIndexes { helper: store.Index<Text> }

pub QuoteIndexes is store.Indexes<(Text, Text), Quote> {
  fn add_keys(edit self, key: (Text, Text), _quote: Quote) { @helper.add(key.1) }
}

// A start is in microseconds, since a proof can follow a range of numbers but not of Moments.
pub data VisitIndexes {
  helper: store.Index<Text>,
  helper_and_start: store.Index<(Text, Int)>,
  helper_and_proposed: store.Index<(Text, Int)>,
  street: store.Index<Text>,
}

pub VisitIndexes is store.Indexes<Text, Visit> {
  fn add_keys(edit self, _id: Text, visit: Visit) {
    if visit.stops.is_empty() { return }  // A visit that's off is only found by its id.
    @helper.add(visit.helper_id)
    @helper_and_start.add((visit.helper_id, visit.terms.starts.micros()))
    @street.add(visit.street_id)
    if visit.proposed is some(starts) {
      @helper_and_proposed.add((visit.helper_id, starts.micros()))
    }
  }
}

pub type Subject = job(Text) | visit(Text)

// How an update's kind is saved. Go by the kind, which update_kinds.stet gives.
pub type Topic = share | called_off | other | proposal | reply(household_id: Text) | moved | time

pub data Update {
  text: Text,
  subject: Subject,
  at: Moment,
  is_new: Bool = true,
  topic: Topic? = none,
}
