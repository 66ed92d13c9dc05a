// One visit, for the residents of its street and for its helper.
import calls
import icons
import widgets/dialog
import ../../src/bills { Bill }
import ../../src/canceling { Roster }
import ../../src/visits { SharedVisit }
import ./bill_card { BillCard }
import ./parts { Empty, StageBadge }
import ./shell { Shell }
import ./visit_card { CouldJoin }
import ./visit_picture { Houses, TimeBar }
import ./wording { dollars }

view VisitScreen(id: Text) at "/visits/{id}" in Shell {
  live visit = await Server.visits.one(id)
  live visible_bills = await Server.bills.on_visit(id)

  <title>"{@visit.helper} on {@visit.place.name}"</title>
  <header>
    <hgroup>
      <h1>"{@visit.helper} on {@visit.place.name}"</h1>
      <p>"{wording.when(@visit.terms)} " <StageBadge stage={@visit.stage}/></p>
    </hgroup>
    if @visit.is_mine and @visit.stage is not :called_off {
      <HelperCorner visit={@visit} all_bills={@visible_bills}/>
    }
  </header>
  if @visit.stage is :called_off {
    <Empty icon={icons.calendar_x} heading="This visit is off">
      "Its jobs went back on the board, and nobody owes anything."
    </Empty>
  } else {
    <div class="columns halves">
      if not @visible_bills.is_empty() or not @visit.could_join.is_empty() {
        <div class="stack">
          for bill in @visible_bills { <BillCard visit={@visit} bill={bill}/> }
          if not @visit.could_join.is_empty() {
            <div class="card stack">
              <h2>"There's room for more"</h2><CouldJoin candidates={@visit.could_join}/>
            </div>
          }
        </div>
      }
      <div class="stack"><Sharing visit={@visit}/></div>
    </div>
  }
}

view HelperCorner(visit: SharedVisit, all_bills: List<Bill>) {
  live decision = calls.deciding_on(Roster {
    visit_id: visit.id,
    household_ids: visit.sharers.map(sharer => sharer.household_id),
  })

  <div class="row">
    <p class="figure">"{dollars(all_bills.sum(bill => bill.total))} in all"</p>
    if visit.may_call_off {
      <button
        on.click={
          if await dialog.confirm(
            "Call off this visit?",
            detail: "Its jobs go back on the board, and nobody will owe you anything.",
            accept: "Call it off",
            decline: "Keep it",
            is_destructive: true,
          ) {
            await Server.canceling.call_off(@decision.seen)
          }
        }
      >
        "Call off"
      </button>
    }
  </div>
}

view Sharing(visit: SharedVisit) {
  <div class="card stack">
    <h2>"The {dollars(visit.terms.fee)} call-out fee"</h2>
    <Houses visit={visit}/>
    <p class="aside">
      "Each household pays an equal share, however many jobs it has. Odd cents go to those who joined first."
    </p>
  </div>
  <div class="card stack">
    <h2>"The time"</h2>
    <TimeBar visit={visit}/>
    <ol class="list round">
      for sharer in visit.sharers {
        <li>
          <div>"{sharer.name} " <small>{sharer.jobs.join(" · ")}</small></div>
          {wording.length(sharer.minutes)}
        </li>
      }
    </ol>
  </div>
}
