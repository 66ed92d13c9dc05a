// One visit, for the residents of its street and for its helper.
import calls
import icons { Icon }
import widgets/dialog
import ../../src/bills { Bill }
import ../../src/canceling
import ../../src/visits { SharedVisit }
import ./bill_card { BillCard }
import ./parts { Empty, StageBadge }
import ./proposal_views { ProposalCard, ProposeButton }
import ./round_views { OrderButton, roster_of }
import ./shell { Shell }
import ./visit_card { CouldJoin }
import ./visit_picture { Houses, TimeBar }
import ./wording { dollars }

view VisitScreen(id: Text) at "/visits/{id}" in Shell {
  live visit = await Server.visits.one(id)
  live visible_bills = await Server.bills.on_visit(id)

  <title>"{@visit.helper} on {@visit.place.name}"</title>
  <header>
    <hgroup>
      <h1>"{@visit.helper} on {@visit.place.name}"</h1>
      <p>"{wording.when(@visit.terms)} " <StageBadge stage={@visit.stage}/></p>
    </hgroup>
    if @visit.is_mine and @visit.stage is not :called_off {
      <HelperCorner visit={@visit} all_bills={@visible_bills}/>
    }
  </header>
  if @visit.stage is :called_off {
    <Empty icon={icons.calendar_x} heading="This visit is off">
      "Its jobs went back on the board, and nobody owes anything."
    </Empty>
  } else {
    if @visit.proposal is some(proposal) { <ProposalCard visit={@visit} proposal={proposal}/> }
    <div class="columns halves">
      if not @visible_bills.is_empty() or not @visit.could_join.is_empty() {
        <div class="stack">
          if @visible_bills.any(bill => is_in_question(bill)) { <NoShowRule visit={@visit}/> }
          for bill in @visible_bills { <BillCard visit={@visit} bill={bill}/> }
          if not @visit.could_join.is_empty() {
            <div class="card stack">
              <h2>"There's room for more"</h2><CouldJoin candidates={@visit.could_join}/>
            </div>
          }
        </div>
      }
      <div class="stack"><Sharing visit={@visit}/></div>
    </div>
  }
}

// Whether the user has a job to mark, or a share that's due for one that wasn't done.
fn is_in_question(bill: Bill) -> Bool {
  bill.may_record and not bill.is_paid and bill.lines.any(line => line.outcome is not :done)
}

view NoShowRule(visit: SharedVisit) {
  live helper = if visit.is_mine { "you answer" } else { "{visit.helper} answers" }

  <p class="aside" role="note">
    <Icon name={icons.info}/>
    "Once the visit is over, it's called off if every household marks all its jobs not done, and then nobody owes anything. "
    "The fee stands if {@helper} for any job, any job is done, or a bill is marked paid."
  </p>
}

view HelperCorner(visit: SharedVisit, all_bills: List<Bill>) {
  live decision = calls.deciding_on(roster_of(visit))

  <div class="row">
    <p class="figure">"{dollars(all_bills.sum(bill => bill.total))} in all"</p>
    if visit.may_set_order { <OrderButton visit={visit} all_bills={all_bills}/> }
    if visit.may_propose { <ProposeButton visit={visit}/> }
    if visit.may_call_off {
      <button
        on.click={
          if await dialog.confirm(
            "Call off this visit?",
            detail: "Its jobs go back on the board, and nobody will owe you anything.",
            accept: "Call it off",
            decline: "Keep it",
            is_destructive: true,
          ) {
            await Server.canceling.call_off(@decision.seen)
          }
        }
      >
        "Call off"
      </button>
    }
  </div>
}

view Sharing(visit: SharedVisit) {
  <div class="card stack">
    <h2>"The {dollars(visit.terms.fee)} call-out fee"</h2>
    <Houses visit={visit}/>
    <p class="aside">
      "Each household pays an equal share, however many jobs it has. Odd cents go to those who joined first."
    </p>
  </div>
  <div class="card stack">
    <h2>"The time"</h2>
    <TimeBar visit={visit}/>
    <ol class="list round">
      for place in visit.round {
        sharer = visit.sharers[place]
        <li>
          <div>"{sharer.name} " <small>{sharer.jobs.join(" · ")}</small></div>
          {wording.length(sharer.minutes)}
        </li>
      }
    </ol>
  </div>
}
