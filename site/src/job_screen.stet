// One of a household's own jobs.
import calls
import icons
import router
import widgets/dialog
import widgets/relative_time { RelativeTime }
import ../../src/answers
import ../../src/jobs { OurJob }
import ./answer_card { AnswerCard }
import ./parts { Empty }
import ./shell { Shell }

view JobScreen(id: Text) at "/jobs/{id}" in Shell {
  live job = await Server.jobs.one(id)
  live quotes = await Server.answers.on_job(id)
  live details = @job.details

  <title>{@details.title}</title>
  <header>
    <hgroup>
      <h1>{@details.title}</h1>
      <p>"{@details.kind.label} · posted " <RelativeTime at={@job.posted} is_past={true}/></p>
    </hgroup>
    <JobButtons job={@job}/>
  </header>
  if not @details.description.is_blank() { <p class="prose">{@details.description}</p> }
  if @quotes.is_empty() {
    <Empty icon={icons.hourglass} heading="No quotes yet">
      "Helpers can see this job now. Their answers will appear here."
    </Empty>
  } else {
    <section>
      <h2>"Quotes"</h2>
      <ul class="cards">
        for answer in @quotes { <AnswerCard answer={answer}/> }
      </ul>
    </section>
  }
}

view JobButtons(job: OurJob) {
  live decision = calls.deciding_on(job.details)

  <div class="row">
    <a class="button" href="/jobs/{job.id}/edit">"Edit"</a>
    <button
      on.click={
        if await dialog.confirm(
          "Remove “{job.details.title}”?",
          accept: "Remove it",
          is_destructive: true,
        ) {
          await Server.jobs.remove(job.id, @decision.seen)
          router.replace("/jobs")
        }
      }
    >
      "Remove"
    </button>
  </div>
}
