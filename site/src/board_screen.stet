// Where a helper looks for work.
import icons
import widgets/relative_time { RelativeTime }
import ../../share/job_details { Kind }
import ../../share/words { as_search }
import ../../src/board { Gap, OpenJob, StreetJobs }
import ./parts { Empty, KindTile }
import ./shell { Shell }
import ./wording { dollars }

view BoardScreen(edit search: Text = "", edit kind: Kind? = none) at "/work" in Shell {
  live found = await Server.board.search(as_search(@search), @kind)

  <title>"Find work"</title>
  <header>
    <hgroup>
      <h1>"Find work"</h1><p>"Quote for several jobs on one street, and make a single trip."</p>
    </hgroup>
    <div class="row filters">
      <input
        type="search"
        aria-label="Search"
        placeholder="Job, street or town"
        value={edit @search}
      />
      <select aria-label="Kind of job" value={edit @kind}>
        <option value="">"All kinds"</option>
        for choice in Kind.all { <option value={choice.name}>{choice.label}</option> }
      </select>
    </div>
  </header>
  if @found.streets.is_empty() {
    <Empty icon={icons.search} heading="No open jobs">
      if @search.is_blank() and @kind is none {
        "Jobs appear here as residents post them."
      } else {
        "Try a wider search."
      }
    </Empty>
  }
  for street in @found.streets { <StreetSection street={street}/> }
  if @found.left_out > 0 {
    <p class="muted">
      "Search for your town to find {@found.left_out.with_noun("more job", "more jobs")}."
    </p>
  }
}

view StreetSection(street: StreetJobs) {
  <section>
    <header><h2>"{street.place.name}, {street.place.town} "</h2><Gaps gaps={street.gaps}/></header>
    <ul class="cards two-up">
      for job in street.jobs { <OpenJobCard job={job}/> }
    </ul>
  </section>
}

pub view Gaps(gaps: List<Gap>) {
  for gap in gaps {
    <span class="badge primary">
      "You're there {wording.day(gap.starts)}, with {wording.length(gap.minutes)} free"
    </span>
  }
}

view OpenJobCard(job: OpenJob) {
  <li class="card line">
    <KindTile kind={job.details.kind}/>
    <div>
      <a class="cover" href="/work/{job.id}">{job.details.title}</a>
      <small class="one-line">
        "Posted " <RelativeTime at={job.posted} is_past={true}/>
        if not job.details.description.is_blank() { " · {job.details.description}" }
      </small>
    </div>
    if job.needs_date {
      <span class="badge warning">"Quote needs a date"</span>
    } else if job.quote is some(quote) {
      <span class="badge primary">"Quoted {dollars(quote.price)}"</span>
    }
  </li>
}
