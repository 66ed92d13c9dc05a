// One household's part in a visit, for that household or for the helper.
import icons { Icon }
import locale
import ../../share/money { Usd }
import ../../src/bills { Bill }
import ../../src/visits { SharedVisit }
import ./wording { dollars }

pub view BillCard(visit: SharedVisit, bill: Bill) {
  <div class="card stack bill">
    <h2>
      if visit.is_mine { {bill.household} } else { "Your bill" }
    </h2>
    <ul class="contact">
      <Detail icon={icons.clock} text="Around {locale.moment_time(bill.expected)}"/>
      <Detail icon={icons.map_pin} text={bill.contact.address}/>
      <Detail icon={icons.phone} text={bill.contact.phone}/>
      <Detail icon={icons.door_open} text={bill.contact.directions}/>
    </ul>
    <ul class="list">
      for booking in bill.bookings key booking.job_id {
        <li>
          <Amount label={booking.title} amount={booking.price}/>
        </li>
      }
      <li><Amount label="Share of the call-out fee" amount={bill.share}/></li>
      <li class="total"><Amount label="Total" amount={bill.total}/></li>
    </ul>
  </div>
}

view Detail(icon: icons.Drawing, text: Str) {
  if not text.is_blank() { <li class="aside"><Icon name={icon}/>{text}</li> }
}

view Amount(label: Str, amount: Usd) {
  <p class="amount"><span>"{label} "</span><span class="number">{dollars(amount)}</span></p>
}
