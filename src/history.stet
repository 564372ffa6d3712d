// Reading the book's history, newest first.
import server/backend { User }
import ../share/event { Event }
import ../share/model { ModelId }
import ../share/quirk { QuirkId }
import ./account
import ./state { Entry, State }

pub type Topic = everything | quirk(QuirkId) | model(ModelId)

pub data ShownEntry { key number: Int, event: Event, author: Text, at: Moment }

// `next` is the cursor for the entries before these, if there are any.
pub data HistoryPage { entries: List<ShownEntry>, next: Text? }

const page_size = 8

export query page(_: User, db: State, topic: Topic, cursor: Text) -> HistoryPage {
  found = match topic {
    :everything => db.history.all()
      .reversed()
      .page(cursor, page_size, (number, entry) => shown(db, number, entry))
    :quirk(id) => db.history
      .all_with_key(it => it.quirk, Int(id))
      .reversed()
      .page(cursor, page_size, (number, entry) => shown(db, number, entry))
    :model(id) => db.history
      .all_with_key(it => it.model, Int(id))
      .reversed()
      .page(cursor, page_size, (number, entry) => shown(db, number, entry))
  }

  HistoryPage { entries: found.items, next: found.next }
}

fn shown(db: State, number: Int, entry: Entry) -> ShownEntry {
  ShownEntry {
    number,
    event: entry.event,
    author: account.name_of(db, entry.user_id),
    at: entry.at,
  }
}
