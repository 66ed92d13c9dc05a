// A visit in a list, and the jobs that could still join it.
import locale
import ../../src/visits { Candidate, SharedVisit }
import ./choice_row { ChoiceRow }
import ./parts { StageBadge }
import ./proposal_views { ProposalNote }
import ./visit_picture { Houses, TimeBar }
import ./wording { dollars }

pub view VisitCard(visit: SharedVisit, heading: Str) {
  <li class="card stack visit">
    <div class="line">
      <DateTile at={visit.terms.starts}/>
      <div>
        <h3><a href="/visits/{visit.id}">{heading}</a></h3>
        <small>"{wording.when(visit.terms)} · {dollars(visit.terms.fee)} call-out fee"</small>
      </div>
      if visit.stage is not :upcoming { <StageBadge stage={visit.stage}/> }
    </div>
    if visit.proposal is some(proposal) { <ProposalNote visit={visit} proposal={proposal}/> }
    <Houses visit={visit}/>
    <TimeBar visit={visit}/>
    <CouldJoin candidates={visit.could_join}/>
  </li>
}

view DateTile(at: Moment) {
  <span class="tile date" aria-hidden="true">
    <span>{locale.moment_date(at, :short_month)}</span>
    if locale.local_date(at) is some(date) { <b>"{date.day}"</b> }
  </span>
}

pub view CouldJoin(candidates: List<Candidate>) {
  live ours = candidates.filter(candidate => candidate.our_choice is not none)
  live others = candidates.filter(candidate => candidate.our_choice is none)

  if not @ours.is_empty() {
    <div>
      <h4>
        if @ours.size == 1 { "Your job fits" } else { "Each of these jobs of yours fits" }
      </h4>
      <ul class="cards">
        for candidate in @ours {
          choice = candidate.our_choice else continue
          <ChoiceRow choice={choice} label={candidate.title}/>
        }
      </ul>
    </div>
  }
  if not @others.is_empty() {
    <div>
      <h4>"Neighbors whose jobs would fit"</h4>
      <ul class="fitting">
        for candidate in @others {
          <li>
            "{candidate.title}, {wording.length(candidate.minutes)} "
            <span class="muted">"({candidate.household})"</span>
          </li>
        }
      </ul>
    </div>
  }
}
