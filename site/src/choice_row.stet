// One way to accept a quote, with what it comes to and the button that does it.
import calls
import router
import widgets/dialog
import ../../src/booking
import ../../src/choices { Choice, Way }
import ./wording { dollars }

table verb_for(way: Way) -> Str {
  :starting => "Book a visit"
  :joining  => "Join the visit"
  :adding   => "Add to the visit"
}

// `label` says what sets this choice apart from those beside it.
pub view ChoiceRow(choice: Choice, label: Str) {
  live decision = calls.deciding_on(choice.deal)
  live verb = verb_for(choice.way)
  live cost = choice.deal.price + choice.share

  <li class="line offer" class.shared={choice.way is not :starting}>
    <div><strong>"{label} "</strong> <small>{arithmetic(choice)}</small></div>
    <p class="figure">{dollars(@cost)}</p>
    <button
      class.primary={choice.way is not :starting}
      aria-label="{@verb}: {label}"
      on.click={
        // The share may change while they read the question, and they agree to this one.
        share = copy choice.share
        if await dialog.confirm(
          "{@verb} for {dollars(@cost)}?",
          detail: promise(choice),
          accept: "Confirm",
        ) {
          id = await Server.booking.accept(@decision.seen, share)
          router.push("/visits/{id}")
        }
      }
    >
      {@verb}
    </button>
  </li>
}

fn arithmetic(choice: Choice) -> Text {
  (price, share) = (dollars(choice.deal.price), dollars(choice.share))
  match choice.way {
    :starting => "{price} + {share} call-out fee"
    :joining => "{price} + {share} of the {dollars(choice.deal.terms.fee)} fee, split {choice.households} ways"
    :adding => "{price}, and no extra call-out fee"
  }
}

fn promise(choice: Choice) -> Text {
  caveat = match choice.way {
    :starting => "Each neighbor who joins will lower your share."
    :joining => "Your share falls if more neighbors join, and rises if one leaves."
    :adding => "Your household already has its share."
  }

  var text = "It's on {wording.when(choice.deal.terms)}. {caveat}"
  if choice.deal.proposed is some(starts) {
    text.add(" The helper proposes moving it to {wording.when(choice.deal.terms.at(starts))}.")
    text.add(" If it moves and your household hasn't said yes, you come off it and owe nothing.")
  }

  text
}
