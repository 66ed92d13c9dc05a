// Proves that a household's number, phone and directions make no difference to what an outsider is
// sent, not even to a refusal. Nothing calls this code. main.stet claims that a doorstep is read
// only through the three exports here.
import calls { Edit }
import server/backend { Now, Tx, User }
import server/private_rows { Private }
import ./access
import ./bills
import ./households { HomeDetails }
import ./state { Doorstep, State }

// Other details for a household to have.
pub data Swap { household_id: Text, doorstep: Private<Doorstep> }

pub fn own_details_tell_nothing(edit db: State, user: User, swap: Swap) -> ProofOnly<Bool>
    fails nothing {
  claim result

  if db.residents.get(user.id) == swap.household_id { return proof_only(true) }
  before = outcome(() => households.ours(user, db))
  db.doorsteps.put(swap.household_id, swap.doorstep)
  after = outcome(() => households.ours(user, db))
  proof_only(identical(before, after))
}

pub fn editing_tells_nothing(
  edit db: State,
  edit tx: Tx,
  user: User,
  change: Edit<HomeDetails>,
  swap: Swap,
) -> ProofOnly<Bool> fails nothing {
  claim result

  if db.residents.get(user.id) == swap.household_id { return proof_only(true) }
  var swapped = copy db

  // allow(lost-edit): only the two replies are compared.
  swapped.doorsteps.put(swap.household_id, swap.doorstep)
  before = outcome(() => households.update(user, edit db, edit tx, change))
  after = outcome(() => households.update(user, edit swapped, edit tx, change))
  proof_only(identical(before, after))
}

pub fn bills_tell_nothing(
  edit db: State,
  user: User,
  now: Now,
  visit_id: Text,
  swap: Swap,
) -> ProofOnly<Bool> fails nothing {
  claim result

  // This doesn't ask access.stet, or a mistake there would change the rule along with the code.
  // It's the helper who says whether a bill is paid, so that alone would set them no limit.
  is_expected = db.visits.get(visit_id) is some(visit)
    and visit.helper_id == user.id
    and now < visit.terms.ends() + 24h * 30
    and visit.stops.any(stop => stop.household_id == swap.household_id and not stop.is_paid)
  if is_expected { return proof_only(true) }
  before = outcome(() => bills.on_visit(user, db, now, visit_id))
  db.doorsteps.put(swap.household_id, swap.doorstep)
  after = outcome(() => bills.on_visit(user, db, now, visit_id))
  prove (before is :replied(_)) == (after is :replied(_))
  prove if before is :refused(_) { identical(before, after) }
  if (before, after) is (:replied(first), :replied(second))
      and db.visits.get(visit_id) is some(visit) {
    prove identical(
      access.visible_bills(old db, user.id, visit),
      access.visible_bills(db, user.id, visit),
    )
    prove first.size == second.size
    prove every place in 0..visit.stops.size {
      if bills.bill_at(old db, user, now, visit_id, visit, place) returns one
          and bills.bill_at(db, user, now, visit_id, visit, place) returns other {
        identical(one, other)
      }
    }

    prove every i in 0..first.size { identical(first[i], second[i]) }
  }

  proof_only(identical(before, after))
}

type Outcome<T, E> = replied(T) | refused(E)

fn outcome<T, E>(call: fn() -> T fails E) -> Outcome<T, E> {
  :replied(call() catch refusal { return :refused(refusal) })
}
