// Where a helper chooses the order of a visit's round.
import calls
import extra/sortable
import widgets/dialog
import ../../src/bills { Bill }
import ../../src/rounds
import ../../src/visit { Roster }
import ../../src/visits { SharedVisit, Sharer }
import ./wording

pub view OrderButton(visit: SharedVisit, all_bills: List<Bill>) {
  var is_open = false

  if visit.sharers.size > 1 {
    <button on.click={@is_open = true}>"Change the order"</button>
  }
  if @is_open {
    <OrderDialog visit={visit} all_bills={all_bills} on.close={@is_open = false}/>
  }
}

// Nothing is sent until they save, so households aren't told of each order that's tried.
view OrderDialog(visit: SharedVisit, all_bills: List<Bill>, on.close) {
  var chosen: List<Text> = []

  // A household that joins meanwhile goes last.
  live rows = visit.round
    .map(place => visit.sharers[place])
    .sorted_by(sharer => @chosen.find(sharer.household_id) else @chosen.size)
  live order = @rows.map(sharer => sharer.household_id)
  live decision = calls.deciding_on(roster_of(visit))
  live board = sortable.board(
    [@rows],
    sharer => sharer.household_id,
    sharer => sharer.name,
    on.move: move(value),
  )

  fn move(change: sortable.Move<Text>) {
    @chosen = @order
    change.apply(edit @chosen, id => copy id)
  }

  // A household that hasn't been put down is already shown in its new place. The board puts it back
  // at a click elsewhere, before the button hears of that, so this has to run sooner.
  fn finish_move() {
    if @board.planned is some(change) { move(change) }
  }

  <dialog.Dialog aria-label="Change the order" on.close={on.close()}>
    <form
      on.submit={
        await Server.rounds.set_order(@decision.seen, @order)
        await on.close()
      }
    >
      <h2>"Change the order"</h2>
      <p>
        "Drag a household by its handle, or press the handle and then click or tap its new place. "
        "By keyboard, Tab to the handle, press Space, use the arrow keys, and press Space again. "
        "Then press “Save the order”. Those whose time changes are told."
      </p>
      <sortable.Column class="turns" board={@board} index={0} label="Order of the round">
        view row(sharer) { <Turn sharer={sharer} all_bills={all_bills}/> }
      </sortable.Column>
      <footer>
        <button type="button" on.click={on.close()}>"Cancel"</button>
        <button class="primary" on.pointerdown={finish_move()} on.focus={finish_move()}>
          "Save the order"
        </button>
      </footer>
    </form>
  </dialog.Dialog>
}

view Turn(sharer: Sharer, all_bills: List<Bill>) {
  live bill = all_bills.first_where(it => it.household_id == sharer.household_id)

  <div class="line turn">
    <div>
      <strong>"{sharer.name} "</strong>
      <small>"{@bill?.contact.address else ""} "</small>
      <small>"{sharer.jobs.join(" · ")} "</small>
    </div>
    <span>{wording.length(sharer.minutes)}</span>
  </div>
}

pub fn roster_of(visit: SharedVisit) -> Roster {
  Roster { visit_id: visit.id, household_ids: visit.sharers.map(sharer => sharer.household_id) }
}
