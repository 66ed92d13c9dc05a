// The kinds of update, and how each is treated. news.stet says who gets which.
import ./state { Topic, Update }

pub type UpdateKind =
  | first_quote
  | revised_quote  // from a helper who had already quoted for the job as it now reads
  | share
  | time                       // a household's "Around" time
  | proposal                   // made or withdrawn
  | reply(household_id: Text)  // to a proposal, for the helper
  | moved                      // for a household that came along
  | left_behind                // for one that didn't
  | called_off                 // for a household
  | other                      // including all else that a helper is told

// What a new update does if the person has an unread one like it, on the same job or visit.
// - `replace` drops any of its own kind. Only the latest matters, so someone who keeps changing
//   their mind can't push other news out.
// - `hold_back` drops the new one if the words are the same. A helper who keeps adjusting their
//   quotes shouldn't flood a household.
pub type IfUnread = add | replace | hold_back

// Mail that isn't limited neither counts toward the hourly limit nor is stopped by it. After an
// update that `ends_holding_back`, a household is waiting for a new visit, so no earlier update
// holds one back.
pub data Treatment {
  if_unread: IfUnread = :add,
  is_mail_limited: Bool = true,
  ends_holding_back: Bool = false,
}

pub table treatment(kind: UpdateKind) -> Treatment {
  :first_quote   => Treatment {}
  :revised_quote => Treatment { if_unread: :hold_back }
  :share         => Treatment { if_unread: :replace }
  :time          => Treatment { if_unread: :replace }
  :proposal      => Treatment { if_unread: :replace }
  :reply(_)      => Treatment { if_unread: :replace }
  :moved         => Treatment { is_mail_limited: false }
  :left_behind   => Treatment { is_mail_limited: false, ends_holding_back: true }
  :called_off    => Treatment { is_mail_limited: false, ends_holding_back: true }
  :other         => Treatment {}
}

// ## Saving
// An update's kind is saved as a Topic. Kinds that are treated alike from then on may share one.

pub table topic_for(kind: UpdateKind) -> Topic {
  :first_quote or :revised_quote or :other => :other
  :share                                   => :share
  :time                                    => :time
  :proposal                                => :proposal
  :reply(household_id)                     => :reply(household_id)
  :moved                                   => :moved
  :left_behind or :called_off              => :called_off
}

// Returns its kind, or one that's treated alike.
pub fn kind_of(update: Update) -> UpdateKind {
  match update.topic {
    some(:other) => :other
    some(:share) => :share
    some(:time) => :time
    some(:proposal) => :proposal
    some(:reply(household_id)) => :reply(household_id)
    some(:moved) => :moved
    some(:called_off) => :called_off
    none => if is_worded_as_share(update.text) { :share } else { :other }
  }
}

// An update that was saved before there were topics is known by the wording of that time.
fn is_worded_as_share(text: Str) -> Bool {
  text.starts_with("A neighbor ") and text.contains("Your share of the fee is now")
}

// Sharing a topic changes nothing of how a saved update is mailed, ends holding back or is
// replaced.
pub proof fn saving_keeps_treatment(kind: UpdateKind, update: Update) {
  require update.topic == topic_for(kind)

  spec saved = kind_of(update)
  claim treatment(saved).is_mail_limited == treatment(kind).is_mail_limited
  claim treatment(saved).ends_holding_back == treatment(kind).ends_holding_back
  claim if treatment(kind).if_unread is :replace or treatment(saved).if_unread is :replace {
    saved == kind
  }
}
