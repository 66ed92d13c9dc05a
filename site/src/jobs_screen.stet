// The list of a household's jobs.
import icons { Icon }
import widgets/relative_time { RelativeTime }
import ../../src/jobs { OurJob }
import ./parts { Empty, KindTile }
import ./shell { Shell }
import ./wording

view JobsScreen() at "/jobs" in Shell {
  live ours = await Server.jobs.ours()

  <title>"Our jobs"</title>
  <header>
    <h1>"Our jobs"</h1>
    <a class="button primary" href="/jobs/new"><Icon name={icons.plus}/>"Post a job"</a>
  </header>
  if @ours.is_empty() {
    <Empty icon={icons.clipboard_list} heading="No jobs yet">
      "A sticking gate, a dripping faucet, a shelf to put up: nothing is too small."
    </Empty>
  }
  <JobGroup heading="Open" group={@ours.filter(job => job.appointment is none)}/>
  <JobGroup heading="Booked" group={@ours.filter(job => job.appointment?.is_done == false)}/>
  <JobGroup heading="Done" group={@ours.filter(job => job.appointment?.is_done == true)}/>
}

view JobGroup(heading: Str, group: List<OurJob>) {
  if not group.is_empty() {
    <section>
      <h2>{heading}</h2>
      <ul class="cards two-up">
        for job in group { <JobCard job={job}/> }
      </ul>
    </section>
  }
}

view JobCard(job: OurJob) {
  <li class="card line">
    <KindTile kind={job.details.kind}/>
    <div>
      <a class="cover" href="/jobs/{job.id}">{job.details.title}</a>
      <small>"Posted " <RelativeTime at={job.posted} is_past={true}/></small>
    </div>
    if job.appointment is some(booked) {
      <span class="badge primary">"{booked.helper} on {wording.day(booked.terms.starts)}"</span>
      if booked.needs_reply { <span class="badge warning">"Your answer is wanted"</span> }
    } else if job.quote_count == 0 {
      <span class="badge">"Waiting for quotes"</span>
    } else {
      <span class="badge warning">{job.quote_count.with_noun("quote", "quotes")}</span>
    }
  </li>
}
