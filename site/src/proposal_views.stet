// A new time that a helper has proposed for a visit.
import calls { Seen }
import icons { Icon }
import widgets/dialog
import ../../share/terms { Terms }
import ../../src/proposals { Move }
import ../../src/visit { YesOrNo }
import ../../src/visits { SharedVisit }
import ./layout { Field }
import ./wording { dollars }

pub view ProposeButton(visit: SharedVisit) {
  var is_open = false

  <button on.click={@is_open = true}>
    if visit.proposal is none { "Propose a new time" } else { "Propose another time" }
  </button>
  if @is_open {
    <dialog.Dialog aria-label="Propose a new time" on.close={@is_open = false}>
      <form
        on.submit={
          await Server.proposals.propose(visit.id, form)
          @is_open = false
        }
      >
        <h2>"Propose a new time"</h2>
        <p>
          "The length and the fee stay as they are. The new time is held for this visit while the households answer."
          if visit.proposal is not none { " This replaces your proposal, and clears its answers." }
        </p>
        <Field label="New start" name="starts" type="datetime-local" required/>
        <footer>
          <button type="button" on.click={@is_open = false}>"Cancel"</button>
          <button class="primary">"Propose"</button>
        </footer>
      </form>
    </dialog.Dialog>
  }
}

pub view ProposalCard(visit: SharedVisit, proposal: Terms) {
  <div class="card stack proposal">
    <div class="line">
      <span class="tile"><Icon name={icons.calendar_clock}/></span>
      <div>
        <h2>"Proposed: {wording.when(proposal)}"</h2>
        <small>"Unless it moves, the visit stays on {wording.when(visit.terms)}."</small>
      </div>
    </div>
    if visit.sharers.first_where(sharer => sharer.is_us) is some(ours) {
      <OurReply visit_id={visit.id} starts={proposal.starts} reply={ours.reply}/>
    }
    if visit.is_mine {
      <ul class="list replies">
        for sharer in visit.sharers {
          <li><div>"{sharer.name} "</div><ReplyBadge reply={sharer.reply}/></li>
        }
      </ul>
      <div class="row">
        if visit.possible_move is some(move) { <MoveButton visit={visit} move={move}/> }
        <button on.click={await Server.proposals.withdraw(visit.id, proposal.starts)}>
          "Withdraw the proposal"
        </button>
      </div>
    }
  </div>
}

view MoveButton(visit: SharedVisit, move: Move) {
  <button
    class="primary"
    on.click={
      // A reply may come while they read the question, and they agree to this move.
      shown = copy move
      if await dialog.confirm(
        "Move this visit to {wording.when(visit.terms.at(shown.starts))}?",
        detail: "Coming along: {names(visit, shown.coming)}. Staying behind: {names(visit, shown.staying)}. Your new total is {dollars(shown.total)}.",
        accept: "Move it",
      ) {
        // allow(unchecked-edit): the question spells it out, and the server refuses any other.
        await Server.proposals.move(Seen.of(shown))
      }
    }
  >
    "Move the visit"
  </button>
}

fn names(visit: SharedVisit, household_ids: [Text]) -> Text {
  named = visit.sharers.filter(sharer => household_ids.has(sharer.household_id))
  if named.is_empty() { "nobody" } else { named.map(sharer => sharer.name).join(", ") }
}

view OurReply(visit_id: Text, starts: Moment, reply: YesOrNo?) {
  live decision = calls.deciding_on(starts)

  <div class="row">
    <strong>"Can your household do the new time?"</strong>
    <div class="segmented">
      for choice in YesOrNo.all {
        <button
          aria-pressed={reply == choice}
          on.click={await Server.proposals.answer(visit_id, @decision.seen, choice)}
        >
          if choice is :yes { "Yes" } else { "No" }
        </button>
      }
    </div>
  </div>
  <p class="aside" role="note">
    <Icon name={icons.info}/>
    "If you say yes, your share of the fee rises if neighbors stay behind. "
    "If it moves and you haven't said yes, your jobs reopen and you owe nothing."
  </p>
}

view ReplyBadge(reply: YesOrNo?) {
  match reply {
    some(:yes) => <span class="badge success">"Said yes"</span>
    some(:no) => <span class="badge danger">"Said no"</span>
    none => <span class="badge">"No answer yet"</span>
  }
}

// For a visit in a list.
pub view ProposalNote(visit: SharedVisit, proposal: Terms) {
  live agreed = visit.sharers.count(sharer => sharer.reply == :yes)

  <p class="row proposal">
    <span>"{visit.helper} proposes moving to {wording.when(proposal)}. "</span>
    if visit.is_mine {
      <strong>"{@agreed} of {visit.sharers.size} said yes. "</strong>
    }
    if visit.sharers.any(sharer => sharer.is_us and sharer.reply is none) {
      <a class="button small primary end" href="/visits/{visit.id}">"Your answer is wanted"</a>
    }
  </p>
}
