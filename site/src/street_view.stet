// A resident's first screen: who is coming to their street, and what still needs doing on it.
import icons { Icon }
import ../../src/our_street { Overview, WaitingJob }
import ./parts { Empty, KindTile }
import ./visit_card { VisitCard }
import ./wording { dollars }

pub view StreetView(street: Overview) {
  <title>{street.place.name}</title>
  <header>
    <hgroup>
      <h1>{street.place.name}</h1>
      <p>
        "{street.place.town} · {street.household_count.with_noun("household", "households")}"
        if street.saved > 0 { " · {dollars(street.saved)} saved by sharing" }
      </p>
    </hgroup>
    <a class="button primary" href="/jobs/new"><Icon name={icons.plus}/>"Post a job"</a>
  </header>
  <div class="columns">
    <section class="wide">
      <h2>"Visits"</h2>
      if street.visits.is_empty() {
        <Empty icon={icons.truck} heading="Nobody is coming yet">
          "When someone on your street accepts a quote, the visit appears here for the rest of you to join."
        </Empty>
      }
      <ul class="cards">
        for visit in street.visits {
          <VisitCard
            visit={visit}
            heading="{visit.helper} is {if visit.stage is :upcoming { "coming" } else { "here" }}"
          />
        }
      </ul>
    </section>
    <section>
      <h2>"Still to do on the street"</h2>
      if street.waiting.is_empty() { <p class="muted">"No jobs are waiting."</p> }
      <ul class="cards waiting">
        for job in street.waiting { <WaitingRow job={job}/> }
      </ul>
    </section>
  </div>
}

view WaitingRow(job: WaitingJob) {
  <li class="line">
    <KindTile kind={job.kind}/>
    <div>
      <strong>
        if job.is_ours { <a href="/jobs/{job.id}">{job.title}</a> } else { {job.title} }
      </strong>
      <small>
        if job.is_ours { "Yours" } else { {job.household} }
      </small>
    </div>
  </li>
}
