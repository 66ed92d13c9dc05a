// One helper's quote, as the household sees it.
import avatar { Avatar }
import icons { Icon }
import locale
import ../../src/answers { Answer }
import ./choice_row { ChoiceRow }
import ./wording { dollars }

pub view AnswerCard(answer: Answer) {
  <li class="card stack">
    <div class="line">
      <Avatar name={answer.helper}/>
      <div>
        <strong>{answer.helper}</strong>
        <small>"{track_record(answer)} {answer.about}"</small>
      </div>
      <p class="figure">
        "{dollars(answer.price)} " <small>{wording.length(answer.minutes)}</small>
      </p>
    </div>
    if not answer.note.is_blank() { <p class="prose">"“{answer.note}”"</p> }
    if answer.choices.is_empty() {
      <p class="aside">
        <Icon name={icons.calendar_clock}/>
        "There's no date for this yet. You can book it once {answer.helper} has a visit to your street with {wording.length(answer.minutes)} free."
      </p>
    } else {
      <ul class="cards">
        for choice in answer.choices key choice.deal.terms.starts.ms() {
          when = wording.when(choice.deal.terms)
          <ChoiceRow choice={choice} label={when}/>
        }
      </ul>
    }
  </li>
}

fn track_record(answer: Answer) -> Text {
  month = wording.on_one_line(locale.moment_date(answer.helping_since, :month_and_year))
  if answer.jobs_done == 0 { return "Joined in {month}." }
  "{answer.jobs_done.with_noun("job", "jobs")} done since {month}."
}
