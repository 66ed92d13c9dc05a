// One of a household's own jobs.
import calls
import router
import widgets/dialog
import widgets/relative_time { RelativeTime }
import ../../src/jobs { OurJob }
import ./shell { Shell }

view JobScreen(id: Text) at "/jobs/{id}" in Shell {
  live job = await Server.jobs.one(id)
  live details = @job.details

  <title>{@details.title}</title>
  <header>
    <hgroup>
      <h1>{@details.title}</h1>
      <p>"{@details.kind.label} · posted " <RelativeTime at={@job.posted} is_past={true}/></p>
    </hgroup>
    <JobButtons job={@job}/>
  </header>
  if not @details.description.is_blank() { <p class="prose">{@details.description}</p> }
}

view JobButtons(job: OurJob) {
  live decision = calls.deciding_on(job.details)

  <div class="row">
    <a class="button" href="/jobs/{job.id}/edit">"Edit"</a>
    <button
      on.click={
        if await dialog.confirm(
          "Remove “{job.details.title}”?",
          accept: "Remove it",
          is_destructive: true,
        ) {
          await Server.jobs.remove(job.id, @decision.seen)
          router.replace("/jobs")
        }
      }
    >
      "Remove"
    </button>
  </div>
}
