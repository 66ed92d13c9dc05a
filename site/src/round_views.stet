// Where a helper chooses the order of a visit's round.
import calls
import extra/sortable { Sortable }
import widgets/dialog
import ../../src/bills { Bill }
import ../../src/canceling { Roster }
import ../../src/rounds
import ../../src/visits { SharedVisit, Sharer }
import ./wording

pub view OrderButton(visit: SharedVisit, all_bills: List<Bill>) {
  var is_open = false

  if visit.sharers.size > 1 {
    <button on.click={@is_open = true}>"Change the order"</button>
  }
  if @is_open {
    <OrderDialog visit={visit} all_bills={all_bills} on.close={@is_open = false}/>
  }
}

// Nothing is sent until they save, so households aren't told of each order that's tried.
view OrderDialog(visit: SharedVisit, all_bills: List<Bill>, on.close) {
  var chosen: List<Text> = []

  // A household that joins meanwhile goes last.
  live rows = visit.round
    .map(place => visit.sharers[place])
    .sorted_by(sharer => @chosen.find(sharer.household_id) else @chosen.size)
  live order = @rows.map(sharer => sharer.household_id)
  live decision = calls.deciding_on(roster_of(visit))

  fn move(change: sortable.Move<Text>) {
    @chosen = @order
    change.apply(edit @chosen, id => copy id)
  }

  <dialog.Dialog aria-label="Change the order" on.close={on.close()}>
    <form
      on.submit={
        await Server.rounds.set_order(@decision.seen, @order)
        await on.close()
      }
    >
      <h2>"Change the order"</h2>
      <p>
        "Drag a household, or press its handle and then tap its new place or use the arrow keys. "
        "Those whose time changes are told."
      </p>
      <Sortable
        class="turns"
        items={@rows}
        id={sharer => sharer.household_id}
        name={sharer => sharer.name}
        label="Order of the round"
        on.move={move(value)}
      >
        view row(sharer) { <Turn sharer={sharer} all_bills={all_bills}/> }
      </Sortable>
      <footer>
        <button type="button" on.click={on.close()}>"Cancel"</button>
        <button class="primary">"Save the order"</button>
      </footer>
    </form>
  </dialog.Dialog>
}

view Turn(sharer: Sharer, all_bills: List<Bill>) {
  live bill = all_bills.first_where(it => it.household_id == sharer.household_id)

  <div class="line turn">
    <div>
      <strong>"{sharer.name} "</strong>
      <small>"{@bill?.contact.address else ""} "</small>
      <small>"{sharer.jobs.join(" · ")} "</small>
    </div>
    <span>{wording.length(sharer.minutes)}</span>
  </div>
}

pub fn roster_of(visit: SharedVisit) -> Roster {
  Roster { visit_id: visit.id, household_ids: visit.sharers.map(sharer => sharer.household_id) }
}
