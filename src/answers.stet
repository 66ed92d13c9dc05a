// The quotes on a job, as its household sees them. This file's name is part of its query's address.
import server/backend { Now, User }
import ../share/money { Price }
import ../share/terms { Minutes }
import ./access
import ./account
import ./choices { Choice }
import ./state { Quote, State }

pub data ShownQuote {
  key helper_id: Text,
  helper: Text,
  about: Text,
  helping_since: Moment,
  jobs_done: Int,
  price: Price,
  minutes: Minutes,
  note: Text,
  choices: List<Choice>,
}

// Gives the cheapest first.
export query on_job(user: User, db: State, now: Now, id: Text) -> List<ShownQuote> {
  // Only the job's household sees its quotes.
  claim if succeeds {
    db.jobs.row(id) is some(saved) and db.residents.row(user.id) == saved.household_id
  }

  // It's shown every quote as it was given, with just the ways in which that can be accepted.
  claim if succeeds {
    every helper_id: Text {
      if db.quotes.row((id, helper_id)) is not none {
        any listed in result { listed.helper_id == helper_id }
      }
    }
  }

  claim if succeeds {
    every listed in result {
      db.quotes.row((id, listed.helper_id)) is some(quote)
        and listed.price == quote.price
        and listed.minutes == quote.minutes
        and choices.are_all_on_offer(db, now, id, listed.helper_id, listed.choices)
        and choices.leave_none_out(db, now, id, listed.helper_id, listed.choices)
    }
  }

  job = access.own_job(db, user.id, id)
  var found = access.quotes_on(db, user.id, id).map(((helper_id, quote)) => {
    shown(db, helper_id, quote, choices.for_quote(db, now, id, job, helper_id, quote))
  })

  found.sort_by(listed => listed.price)
  found
}

fn shown(db: State, helper_id: Str, quote: Quote, take ways: List<Choice>) -> ShownQuote {
  helper = db.helpers.get(helper_id) else panic("only a helper can quote")
  ShownQuote {
    helper_id,
    helper: account.name_of(db, helper_id),
    about: helper.profile.about,
    helping_since: helper.since,
    jobs_done: jobs_done_by(db, helper_id),
    price: quote.price,
    minutes: quote.minutes,
    note: quote.note,
    choices: ways,
  }
}

fn jobs_done_by(db: State, helper_id: Str) -> Int {
  db.visits_by(helper_id)
    .sum(((_, visit)) => visit.bookings().count(booking => booking.outcome is :done))
}
