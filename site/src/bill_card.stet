// One household's part in a visit, for that household or for the helper.
import icons { Icon }
import widgets/dialog
import ../../share/money { Usd }
import ../../src/bills { Bill, Line }
import ../../src/canceling
import ../../src/settling
import ../../src/visits { SharedVisit }
import ./wording { dollars }

pub view BillCard(visit: SharedVisit, bill: Bill) {
  <div class="card stack bill">
    <h2>
      if visit.is_mine { {bill.household} } else { "{visit.helper} at your door" }
    </h2>
    <ul class="contact">
      <Detail icon={icons.clock} text="Around {wording.time_of_day(bill.expected)}"/>
      <Detail icon={icons.map_pin} text={bill.contact.address}/>
      <Detail icon={icons.phone} text={bill.contact.phone}/>
      <Detail icon={icons.door_open} text={bill.contact.directions}/>
    </ul>
    <ul class="list">
      for line in bill.lines {
        <li>
          <Amount label={line.title} amount={line.charge}/>
          if not line.description.is_blank() {
            <p class="description">{line.description}</p>
          } <LineActions visit={visit} bill={bill} line={line}/>
        </li>
      }
      <li><Amount label="Share of the call-out fee" amount={bill.share}/></li>
      <li class="total"><Amount label="Total" amount={bill.total}/></li>
    </ul>
    if bill.is_final { <Payment visit={visit} bill={bill}/> }
  </div>
}

view LineActions(visit: SharedVisit, bill: Bill, line: Line) {
  match line.outcome {
    :done => <span class="status success">"Done"</span>
    :not_done => <span class="status warning">"Not done, so not charged"</span>
    :planned => {
      if bill.may_record {
        <RecordButton visit_id={visit.id} line={line} is_done={true}/>
        <RecordButton visit_id={visit.id} line={line} is_done={false}/>
      } else if visit.stage is :upcoming and not visit.is_mine {
        <TakeOffButton visit_id={visit.id} line={line}/>
      }
    }
  }
}

view RecordButton(visit_id: Text, line: Line, is_done: Bool) {
  live verdict = if is_done { "Done" } else { "Not done" }
  live effect = if is_done {
    "This can't be changed later."
  } else {
    "It comes off the bill, and goes back on the board."
  }

  <button
    class="small"
    aria-label="{@verdict}: {line.title}"
    on.click={
      if await dialog.confirm(
        "Mark “{line.title}” as {@verdict.lower_ascii()}?",
        detail: @effect,
        accept: "Confirm",
      ) {
        await Server.settling.record(visit_id, line.job_id, is_done)
      }
    }
  >
    {@verdict}
  </button>
}

view Payment(visit: SharedVisit, bill: Bill) {
  live verb = if bill.is_paid { "Mark unpaid" } else { "Mark paid" }

  <div class="row">
    if bill.is_paid {
      <span class="badge success">"Paid"</span>
    } else {
      <span class="badge warning">"Due"</span>
    }
    if visit.is_mine {
      <button
        class="end"
        class.primary={not bill.is_paid}
        aria-label="{@verb}: {bill.household}"
        on.click={await Server.settling.set_paid(visit.id, bill.household_id, not bill.is_paid)}
      >
        {@verb}
      </button>
    } else if not bill.is_paid {
      <span class="muted">
        if bill.lines.any(line => line.outcome is :done) {
          "Pay {visit.helper} directly."
        } else {
          "You owe this only if {visit.helper} came."
        }
      </span>
    }
  </div>
}

view TakeOffButton(visit_id: Text, line: Line) {
  <button
    class="small"
    aria-label="Take off: {line.title}"
    on.click={
      if await dialog.confirm(
        "Take “{line.title}” off this visit?",
        detail: "It goes back on the board. If it's your only job here, your neighbors' shares go up.",
        accept: "Take it off",
        decline: "Keep it",
      ) {
        await Server.canceling.take_off(visit_id, line.job_id)
      }
    }
  >
    "Take off"
  </button>
}

view Detail(icon: icons.Drawing, text: Str) {
  if not text.is_blank() { <li class="aside"><Icon name={icon}/>{text}</li> }
}

view Amount(label: Str, amount: Usd) {
  <p class="amount"><span>"{label} "</span><span class="number">{dollars(amount)}</span></p>
}
