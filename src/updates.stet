// Each person's list of what others have done that affects them.
import server/backend { Tx, User }
import ./access
import ./news { News }
import ./state { State, Subject, Update }
import ./update_kinds { kind_of, topic_for, treatment }
import ./update_mail

pub data ShownUpdate { key id: Text, text: Text, subject: Subject, at: Moment, is_new: Bool }

const most_kept = 50

export query list(user: User, db: State) -> List<ShownUpdate> {
  access.own_updates(db, user.id).reversed().map(((id, update)) => {
    ShownUpdate {
      id,
      text: update.text,
      subject: update.subject,
      at: update.at,
      is_new: update.is_new,
    }
  })
}

// Any that have come since `newest_id` was shown stay new.
export mutation mark_read(edit db: State, edit tx: Tx, newest_id: Text) {
  for (id, update) in access.own_updates(db, tx.user_id) {
    if update.is_new and id <= newest_id {
      db.updates.put((tx.user_id, id), Update { ..update, is_new: false })
    }
  }
}

export query gets_mail(user: User, db: State) -> Bool { not db.mail_stopped.has(user.id) }

export mutation set_mail(edit db: State, edit tx: Tx, is_on: Bool) {
  if is_on { db.mail_stopped.remove(tx.user_id) } else { db.mail_stopped.put(tx.user_id, tx.now) }
}

// Nobody is told what they did themselves.
pub fn deliver(edit db: State, edit tx: Tx, all: [News]) {
  for_others = all.filter(news => news.user_id != tx.user_id)
  deliver_even_to_actor(edit db, edit tx, for_others)
}

// This also tells the person who made the change.
pub fn deliver_even_to_actor(edit db: State, edit tx: Tx, all: [News]) {
  for news in all {
    match treatment(news.kind).if_unread {
      :add => {}
      :replace => drop_unread(edit db, news)
      :hold_back => if repeats_unread(db, news) { continue }
    }

    id = tx.new_id()
    db.updates.insert((news.user_id, id), Update {
      text: news.text,
      subject: news.subject,
      at: tx.now,
      topic: topic_for(news.kind),
    })

    if not db.mail_stopped.has(news.user_id) { update_mail.queue(edit tx, news.user_id, id) }
    if db.updates.count_under(news.user_id) > most_kept {
      _ = db.updates.remove_range(:under(news.user_id), limit: 1)
    }
  }
}

fn drop_unread(edit db: State, news: News) {
  for (key, update) in db.updates.all().under(news.user_id).to_list() {
    if update.is_new and update.subject == news.subject and kind_of(update) == news.kind {
      db.updates.remove(key)
    }
  }
}

fn repeats_unread(db: State, news: News) -> Bool {
  kept = db.updates.all().under(news.user_id).values()
  since = kept.find_last_where(update => treatment(kind_of(update)).ends_holding_back) else 0
  kept[since..].any(
    update => update.is_new and update.text == news.text and update.subject == news.subject
  )
}
