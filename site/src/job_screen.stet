// One of a household's own jobs.
import calls
import icons { Icon }
import router
import widgets/dialog
import widgets/relative_time { RelativeTime }
import ../../src/answers
import ../../src/jobs { Appointment, OurJob }
import ./parts { Empty }
import ./quote_card { QuoteCard }
import ./shell { Shell }
import ./wording

view JobScreen(id: Text) at "/jobs/{id}" in Shell {
  live job = await Server.jobs.one(id)
  live quotes = await Server.answers.on_job(id)
  live details = @job.details

  <title>{@details.title}</title>
  <header>
    <hgroup>
      <h1>{@details.title}</h1>
      <p>"{@details.kind.label} · posted " <RelativeTime at={@job.posted} is_past={true}/></p>
    </hgroup>
    if @job.appointment is none { <JobButtons job={@job}/> }
  </header>
  if not @details.description.is_blank() { <p class="prose">{@details.description}</p> }
  if @job.appointment is some(booked) {
    <AppointmentCard booked={booked}/>
  } else if @quotes.is_empty() {
    <Empty icon={icons.hourglass} heading="No quotes yet">
      "Helpers can see this job now. Their answers will appear here."
    </Empty>
  } else {
    <section>
      <h2>"Quotes"</h2>
      <ul class="cards">
        for quote in @quotes { <QuoteCard quote={quote}/> }
      </ul>
    </section>
  }
}

view AppointmentCard(booked: Appointment) {
  <div class="card line">
    <span class="tile"><Icon name={icons.calendar_check}/></span>
    <div>
      <strong>
        if booked.is_done { "Done by {booked.helper}" } else { "Booked with {booked.helper}" }
      </strong>
      <small>{wording.when(booked.terms)}</small>
      if booked.proposal is some(proposal) { <small>"Proposed: {wording.when(proposal)}"</small> }
    </div>
    if booked.needs_reply { <span class="badge warning">"Your answer is wanted"</span> }
    <a class="button" href="/visits/{booked.visit_id}">"See the visit"</a>
  </div>
}

view JobButtons(job: OurJob) {
  live decision = calls.deciding_on(job.details)

  <div class="row">
    <a class="button" href="/jobs/{job.id}/edit">"Edit"</a>
    <button
      on.click={
        if await dialog.confirm(
          "Remove “{job.details.title}”?",
          accept: "Remove it",
          is_destructive: true,
        ) {
          await Server.jobs.remove(job.id, @decision.seen)
          router.replace("/jobs")
        }
      }
    >
      "Remove"
    </button>
  </div>
}
