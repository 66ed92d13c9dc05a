// What has happened since someone last looked.
import icons { Icon }
import widgets/relative_time { RelativeTime }
import ../../src/updates { ShownUpdate }
import ./parts { Empty }
import ./shell { Shell }

view UpdatesScreen() at "/updates" in Shell {
  live latest = await Server.updates.list()
  live gets_mail = await Server.updates.gets_mail()

  task mark_as_read {
    restart on @latest

    if @latest.first() is some(newest) and newest.is_new {
      await Server.updates.mark_read(newest.id)
    }
  }

  <title>"Updates"</title>
  <div class="stack form-page">
    <header class="row">
      <h1>"Updates"</h1>
      <label class="end">
        <input
          type="checkbox"
          role="switch"
          checked={@gets_mail}
          on.change={await Server.updates.set_mail(checked)}
        />
        "Email me too"
      </label>
    </header>
    if @latest.is_empty() {
      <Empty icon={icons.bell} heading="All quiet">
        "You'll hear about quotes, bookings and changes to your share here."
      </Empty>
    }
    <ul class="cards">
      for update in @latest { <UpdateRow update={update}/> }
    </ul>
  </div>
}

view UpdateRow(update: ShownUpdate) {
  // Opening this screen marks it as read, but it should still stand out until they leave.
  var was_new = update.is_new

  <li class="card line">
    <span class="tile">
      <Icon name={if update.subject is :job(_) { icons.tag } else { icons.truck }}/>
    </span>
    <div>
      match update.subject {
        :job(id) => <a class="cover" href="/jobs/{id}">{update.text}</a>
        :visit(id) => <a class="cover" href="/visits/{id}">{update.text}</a>
      }
      <small><RelativeTime at={update.at} is_past={true}/></small>
    </div>
    if @was_new { <span class="badge warning">"New"</span> }
  </li>
}
