// One household's part in a visit, for that household or for the helper.
import icons { Icon }
import locale
import widgets/dialog
import ../../share/money { Usd }
import ../../src/bills { Bill }
import ../../src/canceling
import ../../src/visit { Booking }
import ../../src/visits { SharedVisit }
import ./wording { dollars }

pub view BillCard(visit: SharedVisit, bill: Bill) {
  <div class="card stack bill">
    <h2>
      if visit.is_mine { {bill.household} } else { "Your bill" }
    </h2>
    <ul class="contact">
      <Detail icon={icons.clock} text="Around {locale.moment_time(bill.expected)}"/>
      <Detail icon={icons.map_pin} text={bill.contact.address}/>
      <Detail icon={icons.phone} text={bill.contact.phone}/>
      <Detail icon={icons.door_open} text={bill.contact.directions}/>
    </ul>
    <ul class="list">
      for booking in bill.bookings key booking.job_id {
        <li>
          <Amount label={booking.title} amount={booking.price}/> if visit.stage is :upcoming
              and not visit.is_mine {
            <TakeOffButton visit_id={visit.id} booking={booking}/>
          }
        </li>
      }
      <li><Amount label="Share of the call-out fee" amount={bill.share}/></li>
      <li class="total"><Amount label="Total" amount={bill.total}/></li>
    </ul>
  </div>
}

view TakeOffButton(visit_id: Text, booking: Booking) {
  <button
    class="small"
    aria-label="Take off: {booking.title}"
    on.click={
      if await dialog.confirm(
        "Take “{booking.title}” off this visit?",
        detail: "It goes back on the board. If it's your only job here, your neighbors' shares go up.",
        accept: "Take it off",
        decline: "Keep it",
      ) {
        await Server.canceling.take_off(visit_id, booking.job_id)
      }
    }
  >
    "Take off"
  </button>
}

view Detail(icon: icons.Drawing, text: Str) {
  if not text.is_blank() { <li class="aside"><Icon name={icon}/>{text}</li> }
}

view Amount(label: Str, amount: Usd) {
  <p class="amount"><span>"{label} "</span><span class="number">{dollars(amount)}</span></p>
}
