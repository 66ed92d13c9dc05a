// The forms that post a job and edit one.
import editing { Draft }
import icons { Icon }
import router
import ../../share/job_details { JobDetails, Kind }
import ../../src/jobs
import ./layout { Field, LongField }
import ./parts { icon_for }
import ./shell { Shell }

view NewJob() at "/jobs/new" in Shell {
  var draft = Draft<JobDetails>.blank()

  <title>"Post a job"</title>
  <div class="stack form-page">
    <hgroup>
      <h1>"Post a job"</h1><p>"Helpers will answer with a price and the minutes they need."</p>
    </hgroup>
    <form
      class="card"
      edits={edit @draft}
      key={1}
      on.submit={
        id = await Server.jobs.post(form)
        router.replace("/jobs/{id}")
      }
    >
      <JobFields job={edit @draft}/>
      <footer><button class="primary">"Post it"</button></footer>
    </form>
  </div>
}

view EditJob(id: Text) at "/jobs/{id}/edit" in Shell {
  live job = await Server.jobs.one(id)
  var draft = Draft.of(@job.details)

  <title>"Edit a job"</title>
  <div class="stack form-page">
    <h1>"Edit a job"</h1>
    if @job.quote_count > 0 {
      <p class="alert warning">
        "Saving a change clears this job's quotes, since they were for the job as it is now."
      </p>
    }
    <form
      class="card"
      edits={edit @draft}
      key={id}
      on.submit={
        await Server.jobs.update(id, form)
        router.replace("/jobs/{id}")
      }
    >
      <JobFields job={edit @draft}/>
      <footer>
        <button type="button" on.click={router.replace("/jobs/{id}")}>"Cancel"</button>
        <button class="primary">"Save"</button>
      </footer>
    </form>
  </div>
}

view JobFields(edit job: Draft<JobDetails>) {
  <Field
    label="What needs doing?"
    placeholder="Fix the side gate"
    value={edit @job.title}
    required
  />
  <fieldset class="kinds">
    <legend>"Kind of job"</legend>
    for kind in Kind.all {
      <label>
        <input type="radio" value={kind.name} checked={edit @job.kind}/>
        <Icon name={icon_for(kind)}/>
        {kind.label}
      </label>
    }
  </fieldset>
  <LongField
    label="Details"
    hint="Any helper can read this, so leave out your address."
    placeholder="It drags on the path and won't latch. I have new hinges."
    value={edit @job.description}
  />
}
