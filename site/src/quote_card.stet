// One helper's quote, as the household sees it.
import avatar { Avatar }
import icons { Icon }
import locale
import ../../src/answers { ShownQuote }
import ./choice_row { ChoiceRow }
import ./wording { dollars }

pub view QuoteCard(quote: ShownQuote) {
  <li class="card stack">
    <div class="line">
      <Avatar name={quote.helper}/>
      <div>
        <strong>{quote.helper}</strong>
        <small>"{track_record(quote)} {quote.about}"</small>
      </div>
      <p class="figure">
        "{dollars(quote.price)} " <small>{wording.length(quote.minutes)}</small>
      </p>
    </div>
    if not quote.note.is_blank() { <p class="prose">"“{quote.note}”"</p> }
    if quote.choices.is_empty() {
      <p class="aside">
        <Icon name={icons.calendar_clock}/>
        "There's no date for this yet. You can book it once {quote.helper} has a visit to your street with {wording.length(quote.minutes)} free."
      </p>
    } else {
      <ul class="cards">
        for choice in quote.choices key choice.deal.terms.starts.ms() {
          when = wording.when(choice.deal.terms)
          <ChoiceRow choice={choice} label={when}/>
        }
      </ul>
    }
  </li>
}

fn track_record(quote: ShownQuote) -> Text {
  month = wording.on_one_line(locale.moment_date(quote.helping_since, :month_and_year))
  if quote.jobs_done == 0 { return "Joined in {month}." }
  "{quote.jobs_done.with_noun("job", "jobs")} done since {month}."
}
