// A helper's visits, until each is settled, and what they have earned.
import icons
import ../../src/ledger
import ../../src/visits { SharedVisit }
import ./ledger_views { Earnings }
import ./parts { Empty }
import ./shell { Shell }
import ./visit_card { VisitCard }

view ScheduleScreen() at "/schedule" in Shell {
  live mine = await Server.visits.schedule()
  live earnings = await Server.ledger.earnings()

  <title>"My visits"</title>
  <h1>"My visits"</h1>
  if @mine.is_empty() {
    <Empty icon={icons.calendar_days} heading="Nothing is booked">
      "A visit appears here when a resident accepts one of your quotes."
    </Empty>
  }
  <VisitGroup heading="To wrap up" group={@mine.filter(visit => visit.stage is not :upcoming)}/>
  <VisitGroup heading="Coming up" group={@mine.filter(visit => visit.stage is :upcoming)}/>
  if not @earnings.is_empty() { <Earnings entries={@earnings}/> }
}

view VisitGroup(heading: Str, group: List<SharedVisit>) {
  if not group.is_empty() {
    <section>
      <h2>{heading}</h2>
      <ul class="cards two-up">
        for visit in group {
          <VisitCard visit={visit} heading="{visit.place.name}, {visit.place.town}"/>
        }
      </ul>
    </section>
  }
}
