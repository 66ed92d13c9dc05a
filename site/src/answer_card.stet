// One helper's quote, as the household sees it.
import avatar { Avatar }
import locale
import ../../src/answers { Answer }
import ./wording { dollars }

pub view AnswerCard(answer: Answer) {
  <li class="card stack">
    <div class="line">
      <Avatar name={answer.helper}/>
      <div>
        <strong>{answer.helper}</strong>
        <small>
          "Here since {locale.moment_date(answer.helping_since, :month_and_year)}. {answer.about}"
        </small>
      </div>
      <p class="figure">
        "{dollars(answer.price)} " <small>{wording.length(answer.minutes)}</small>
      </p>
    </div>
    if not answer.note.is_blank() { <p class="prose">"“{answer.note}”"</p> }
  </li>
}
