// The quotes on a job, as its household sees them.
import server/backend { User }
import ../share/money { Price }
import ../share/terms { Minutes }
import ./access
import ./account
import ./state { Quote, State }

pub data Answer {
  key helper_id: Text,
  helper: Text,
  about: Text,
  helping_since: Moment,
  price: Price,
  minutes: Minutes,
  note: Text,
}

// Gives the cheapest first.
export query on_job(user: User, db: State, id: Text) -> List<Answer> {
  access.quotes_on(db, user.id, id)
    .map(((helper_id, quote)) => shown(db, helper_id, quote))
    .sorted_by(answer => answer.price)
}

fn shown(db: State, helper_id: Str, quote: Quote) -> Answer {
  helper = db.helpers.get(helper_id) else panic("only a helper can quote")
  Answer {
    helper_id,
    helper: account.name_of(db, helper_id),
    about: helper.profile.about,
    helping_since: helper.since,
    price: quote.price,
    minutes: quote.minutes,
    note: quote.note,
  }
}
