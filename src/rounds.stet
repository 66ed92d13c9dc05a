// Choosing the order in which a helper goes round a visit's households.
import calls { Seen }
import server/backend { Tx }
import ./access
import ./news
import ./state { State }
import ./updates
import ./visit { Roster }

// `order` has the id of each household on the visit, starting with the first to be called on.
export mutation set_order(edit db: State, edit tx: Tx, seen: Seen<Roster>, order: List<Text>) {
  // The round is then as the helper asked, with just the households that they were shown. The
  // visit's time, its bills and the replies to a proposal are as they were.
  claim if succeeds {
    (old db).visits.row(seen.value.visit_id) is some(earlier)
      and db.visits.row(seen.value.visit_id) is some(saved)
      and earlier.stops.map(stop => stop.household_id) == seen.value.household_ids
      and is_permutation(order, seen.value.household_ids)
      and saved.is_reordering_of(earlier, order)
  }

  visit_id = seen.value.visit_id
  was = access.own_visit(db, tx.user_id, visit_id)
  if not was.is_still_to_come(tx.now) {
    fail calls.invalid("The order can't be changed once the visit has started, or is off.")
  }

  seen.check_unchanged(
    was.roster(visit_id),
    "The households on this visit have changed. Have another look.",
  )

  visit = was.in_order(order)
    else fail calls.invalid("The order has to have each household on the visit once, and no other.")
  db.visits.put(visit_id, visit)
  told = news.of_times(db, visit_id, was, visit)
  updates.deliver(edit db, edit tx, told)
}
