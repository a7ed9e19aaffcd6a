// What has been done to each request, and what people have said about it.
import calls
import time
import server/backend { Tx, User }
import ./access
import ./account
import ./board { Link }
import ./departments { Label }
import ./records { Comment, daily_limit, Event, Happening }
import ./roles { Role }
import ./state { State }

pub data Line {
  key id: Text,
  request_id: Text,
  title: Text,
  author: Text,
  role: Role?,
  department: Label?,
  at: Moment,
  what: Happening,
  other_request: Link?,
}

// Gives the oldest first.
export query of_request(_: User, db: State, id: Text) -> List<Line> {
  rows = db.events.all_with_key(it => it.request, id).to_list()
  rows.map(((event_id, event)) => line(db, event_id, event))
}

const most_recent_shown = 8

// Gives the newest first, from every request. It leaves out copies, which are at most every other
// line.
export query recent(_: User, db: State) -> List<Line> {
  var rows = db.events.all().reversed().limit(2 * most_recent_shown).to_list()
  rows.retain(((_, event)) => not event.what.is_copy())
  rows.truncate(most_recent_shown)
  rows.map(((id, event)) => line(db, id, event))
}

export mutation comment(edit db: State, edit tx: Tx, id: Text, text: Comment) {
  _ = access.find_request(db, id)
  record(edit db, edit tx, id, :commented(text))
}

// Adds what the caller has just done to a request's history, or refuses it if that's over their
// limit.
pub fn record(edit db: State, edit tx: Tx, request_id: Str, what: Happening) {
  spec today = ((old tx).user_id, time.date((old tx).now))
  claim if not what.counts_toward_limit() {
    db.events.count_by(it => it.counted, today) == (old db).events.count_by(it => it.counted, today)
  } else if succeeds {
    db.events.count_by(it => it.counted, today) <= daily_limit
  }

  count_today = db.events.count_by(it => it.counted, (tx.user_id, time.date(tx.now)))
  if what.counts_toward_limit() and count_today >= daily_limit {
    fail calls.forbidden(
      "You've made {daily_limit} changes today, which is the most that anyone can. Try again after midnight UTC."
    )
  }

  department_id = access.actor(db, tx.user_id, tx.role).department_id()
  role = roles.with_rank(tx.role)
  event = Event { request_id, author_id: tx.user_id, role, department_id, at: tx.now, what }
  db.events.insert(tx.new_id(), event)
}

fn line(db: State, id: Str, event: Event) -> Line {
  claim if succeeds {
    result.author == (db.names.row(event.author_id) else "")
      and result.role == event.role
      and result.department?.id == event.department_id
  }

  Line {
    id,
    request_id: event.request_id,
    title: access.find_request(db, event.request_id).title,
    author: account.name_of(db, event.author_id),
    role: event.role,
    department: event.department_id.map(it => departments.label(db, it)),
    at: event.at,
    what: event.what,
    other_request: event.what.other_request_id().map(it => board.link(db, it)),
  }
}
