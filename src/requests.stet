// Posting a request, rewording it, and opening one.
import calls { Edit }
import server/backend { Now, Tx, User }
import ./abandoning { Plan }
import ./access { RequestAction }
import ./account
import ./board { Card, Link, Share }
import ./history
import ./ledger { Entry }
import ./names
import ./records { Need, Request, Title }
import ./rules
import ./state { State }
import ../share/quarters { Quarter }

pub data Wording { title: Title, need: Need }

// What a developer goes by in pricing a request.
pub data Brief { id: Text, wording: Wording, price: Int? }

// `allowed` is what the person who asked may do to it now.
pub data Details {
  card: Card,
  brief: Brief,
  author: Text,
  own_pledges: List<Entry>,
  allowed: List<RequestAction>,
  abandonment: Plan?,  // what abandoning it would do, if they may
  kept: Link?,         // if it's a duplicate
  duplicates: List<Link>,
  waiting: List<Share>,      // the days on those, while it's open
  own_waiting: List<Entry>,  // the pledges on those that they may move
}

pub fn Wording.new(request: Request) -> Wording {
  Wording { title: request.title, need: request.need }
}

pub fn Brief.new(id: Str, request: Request) -> Brief {
  Brief { id, wording: Wording(request), price: request.price }
}

// Whether a screen that showed this is still up to date.
pub spec fn Brief.describes(self, request: Request) -> Bool {
  @wording.title == request.title and @wording.need == request.need and @price == request.price
}

export query one(user: User, db: State, now: Now, id: Text) -> Details {
  claim if succeeds and db.requests.row(id) is some(saved) {
    result.card.stage == saved.stage
      and result.card.price == saved.price
      and result.card.pledged == saved.pledged
  }

  claim if succeeds and db.requests.row(id) is some(saved) and saved.stage is :queued {
    result.card.position == db.waiting_ahead_of(saved).size + 1
  }

  request = access.find_request(db, id)
  actor = access.actor(db, user.id, user.role)
  allowed = RequestAction.all.filter(
    action => access.request_refusal(db, actor, id, request, action) is none
  )
  abandonment = if allowed.has(:abandon) { some(Plan(db, id, Quarter.at(now))) } else { none }
  duplicate_ids = db.duplicates_of(id)

  Details {
    card: board.card(db, id, request),
    brief: Brief(id, request),
    author: account.name_of(db, request.author_id),
    own_pledges: ledger.own_entries(db, actor, now, id),
    allowed,
    abandonment,
    kept: db.merges.get(id).map(it => board.link(db, it)),
    duplicates: duplicate_ids.map(it => board.link(db, it)),
    waiting: if request.stage is :open { board.shares_in(db, duplicate_ids) } else { [] },
    own_waiting: ledger.movable_entries(db, actor, now, duplicate_ids),
  }
}

export mutation post(edit db: State, edit tx: Tx, wording: Wording) -> Text {
  claim succeeds
    == (rules.headed_by(old db, old tx) is not none
      and rules.is_under_limit(old db, old tx)
      and not names.has_direction_mark(wording.title))
  claim if succeeds {
    db.requests.row(result) is some(posted)
      and posted.title == wording.title
      and posted.need == wording.need
  }

  department_id = access.own_department(db, tx)
  Wording { title, need } = wording
  check_new_title(title)
  id = tx.new_id()
  db.requests.insert(id, Request {
    department_id,
    author_id: tx.user_id,
    posted_at: tx.now,
    since: tx.now,
    title,
    need,
  })

  history.record(edit db, edit tx, id, :posted)
  id
}

export mutation reword(edit db: State, edit tx: Tx, id: Text, edited: Edit<Wording>) -> Wording {
  request = access.request(db, tx, id, :reword)
  Wording { title, need } = edited.over(Wording(request))
  if title != request.title { check_new_title(title) }
  if title != request.title or need != request.need {
    db.requests.put(id, Request { ..request, title, need })
    history.record(edit db, edit tx, id, :reworded)
  }

  Wording { title, need }
}

fn check_new_title(title: Str) {
  if names.has_direction_mark(title) {
    fail calls.invalid(
      "A title can't have hidden direction marks. Try typing it out.",
      field: "title",
    )
  }
}
