// An open job, as a helper sees it, and the form for their quote.
import calls
import router
import widgets/relative_time { RelativeTime }
import widgets/toasts
import ../../share/terms { Terms }
import ../../src/board { Listing }
import ../../src/quotes { Request }
import ./board_screen { Gaps }
import ./layout { Field, LongField }
import ./shell { Shell }

view QuoteScreen(id: Text) at "/work/{id}" in Shell {
  live listing = await Server.board.listing(id)
  live details = @listing.job.details

  <title>{@details.title}</title>
  <div class="stack form-page">
    <hgroup>
      <h1>{@details.title}</h1>
      <p>
        "{@listing.place.name}, {@listing.place.town} · {@details.kind.label} · posted "
        <RelativeTime at={@listing.job.posted} is_past={true}/>
      </p>
    </hgroup>
    if not @details.description.is_blank() { <p class="prose">{@details.description}</p> }
    if not @listing.gaps.is_empty() { <div class="row"><Gaps gaps={@listing.gaps}/></div> }
    <QuoteForm listing={@listing}/>
  </div>
}

view QuoteForm(listing: Listing) {
  live quote = listing.job.quote
  live decision = calls.deciding_on(Request {
    job_id: listing.job.id,
    details: listing.job.details,
    quote: @quote,
  })

  var is_offering = if listing.job.quote is some(sent) {
    sent.offer is not none
  } else {
    listing.gaps.is_empty()
  }

  // The fields are filled in from these and not from the listing, which changes as residents book,
  // edit a job or agree to a move.
  var last_sent = listing.job.quote
  var offer = listing.job.quote?.offer else listing.usual_offer

  // Others can only take a quote or its offer away. Any other change is the helper's own, from
  // another tab, and they should see it before they save over it.
  task follow_own_changes {
    restart on @quote

    if @quote is some(sent) { (@last_sent, @offer) = (sent, sent.offer else @offer) }
  }

  fn finish(message: Str) {
    toasts.show(message, kind: :success)
    router.return_to("/work")
  }

  <form
    class="card"
    on.submit={
      await Server.quotes.send(@decision.seen, form)
      finish("Your quote is sent.")
    }
  >
    <h2>"Your quote"</h2>
    <div class="columns fields">
      <Field label="Price ($)" name="price" inputmode="decimal" value={@last_sent?.price} required/>
      <Field
        label="Minutes needed"
        name="minutes"
        inputmode="numeric"
        value={@last_sent?.minutes}
        required
      />
    </div>
    <LongField
      label="Note"
      name="note"
      placeholder="What the price includes"
      value={@last_sent?.note}
    />
    <label>
      <input type="checkbox" role="switch" checked={edit @is_offering}/>"Offer a new visit"
    </label>
    if @is_offering {
      <OfferFields offer={@offer}/>
    } else {
      <p class="aside">
        "This job can then only join a visit that you're making to the street anyway."
      </p>
    }
    <footer>
      if @quote is not none {
        <button
          type="button"
          on.click={
            await Server.quotes.withdraw(@decision.seen)
            finish("Your quote is withdrawn.")
          }
        >
          "Withdraw"
        </button>
      }
      <button class="primary">
        if @quote is none { "Send quote" } else { "Update quote" }
      </button>
    </footer>
  </form>
}

view OfferFields(offer: Terms?) {
  <Field label="Arriving" name="offer.starts" type="datetime-local" value={offer?.starts} required/>
  <div class="columns fields">
    <Field
      label="Minutes you can stay"
      hint="Neighbors can book the spare time."
      name="offer.length"
      inputmode="numeric"
      value={offer?.length}
      required
    />
    <Field
      label="Call-out fee ($)"
      hint="You get it once, however many join."
      name="offer.fee"
      inputmode="decimal"
      value={offer?.fee}
      required
    />
  </div>
}
