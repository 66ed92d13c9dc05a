// One visit, for the residents of its street and for its helper.
import locale
import ../../src/bills
import ../../src/visits { SharedVisit }
import ./bill_card { BillCard }
import ./parts { StageBadge }
import ./shell { Shell }
import ./visit_card { CouldJoin }
import ./visit_picture { Houses, TimeBar }
import ./wording { dollars }

view VisitScreen(id: Text) at "/visits/{id}" in Shell {
  live visit = await Server.visits.one(id)
  live visible_bills = await Server.bills.on_visit(id)

  <title>"{@visit.helper} on {@visit.place.name}"</title>
  <header>
    <hgroup>
      <h1>"{@visit.helper} on {@visit.place.name}"</h1><p>{wording.when(@visit.terms)}</p>
    </hgroup>
    if @visit.is_mine {
      <p class="figure">"{dollars(@visible_bills.sum(bill => bill.total))} in all"</p>
    }
    <StageBadge stage={@visit.stage}/>
  </header>
  <div class="columns halves">
    if not @visible_bills.is_empty() {
      <div class="stack">
        for bill in @visible_bills { <BillCard visit={@visit} bill={bill}/> }
      </div>
    }
    <div class="stack"><Sharing visit={@visit}/></div>
  </div>
}

view Sharing(visit: SharedVisit) {
  <div class="card stack">
    <h2>"The {dollars(visit.terms.fee)} call-out fee"</h2>
    <Houses visit={visit}/>
    <p class="aside">
      "Each household pays an equal share, however many jobs it has. Odd cents go to those who joined first."
    </p>
  </div>
  <div class="card stack">
    <h2>"The time"</h2>
    <TimeBar visit={visit}/>
    <ol class="list round">
      for sharer in visit.sharers {
        <li>
          <div>"{sharer.name} " <small>{locale.list(sharer.jobs)}</small></div>
          {wording.length(sharer.minutes)}
        </li>
      }
    </ol>
    <CouldJoin candidates={visit.could_join}/>
  </div>
}
