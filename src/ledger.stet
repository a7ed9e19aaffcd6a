// Pledges, as the page lists them.
import fields
import server/backend { Now, User }
import ../share/quarters { Quarter }
import ./access { Actor }
import ./account
import ./departments { Standing }
import ./moves { Move }
import ./records { Pledge, Stage }
import ./state { State }

// What a head goes by in withdrawing a pledge. Once its quarter is over it has lapsed, which means
// that it still counts toward its request, but its days can't be used for anything else.
pub data Stake { id: Text, days: Int, has_lapsed: Bool }

pub data Entry {
  stake: Stake,
  request_id: Text,
  title: Text,
  stage: Stage,
  quarter: Quarter,
  author: Text,
  made_at: Moment,
  may_withdraw: Bool,
  move: Move?,  // what moving it would do, if they may
}

pub Stake is fields.Fields
pub Entry is fields.Fields

// Days that a department got back from an abandoned request.
pub data Credit { key request_id: Text, title: Text, quarter: Quarter, days: Int }

pub data Statement { standing: Standing, entries: List<Entry>, credits: List<Credit> }

export query statement(user: User, db: State, now: Now, id: Text) -> Statement {
  _ = access.find_department(db, id)
  Statement {
    standing: departments.standing(db, id, Quarter.at(now)),
    entries: entries_of(db, access.actor(db, user.id, user.role), now, id),
    credits: credits_of(db, id),
  }
}

// Gives the latest quarter's first.
fn credits_of(db: State, department_id: Str) -> List<Credit> {
  credits = db.refunds.all().under(department_id).to_list().map(((ids, refund)) => Credit {
    request_id: ids.1,
    title: access.find_request(db, ids.1).title,
    quarter: refund.quarter,
    days: refund.days,
  })

  credits.sorted_by(it => it.quarter).reversed()
}

pub fn Stake.new(id: Str, pledge: Pledge, now: Moment) -> Stake {
  Stake { id, days: pledge.days, has_lapsed: pledge.quarter != Quarter.at(now) }
}

// The pledges that the reader's department has made to one request.
pub fn own_entries(db: State, reader: Actor, now: Moment, request_id: Str) -> List<Entry> {
  rows = db.pledges.all_with_key(it => it.request, request_id).to_list()
  own = rows.filter(((_, pledge)) => pledge.department_id == reader.department_id())
  own.map(((id, pledge)) => entry(db, reader, now, id, pledge))
}

// The pledges that the reader may move from these duplicates.
pub fn movable_entries(
  db: State,
  reader: Actor,
  now: Moment,
  duplicate_ids: [Text],
) -> List<Entry> {
  duplicate_ids.flat_map(id => own_entries(db, reader, now, id)).filter(it => it.move is not none)
}

// All of a department's pledges, newest first.
pub fn entries_of(db: State, reader: Actor, now: Moment, department_id: Str) -> List<Entry> {
  rows = db.pledges.all_with_key(it => it.department, department_id).reversed().to_list()
  rows.map(((id, pledge)) => entry(db, reader, now, id, pledge))
}

fn entry(db: State, reader: Actor, now: Moment, id: Str, pledge: Pledge) -> Entry {
  request = access.find_request(db, pledge.request_id)
  Entry {
    stake: Stake(id, pledge, now),
    request_id: pledge.request_id,
    title: request.title,
    stage: request.stage,
    quarter: pledge.quarter,
    author: account.name_of(db, pledge.author_id),
    made_at: pledge.made_at,
    may_withdraw: access.pledge_refusal(db, reader, pledge, request, :withdraw) is none,
    move: if access.pledge_refusal(db, reader, pledge, request, :move) is none {
      (kept_id, kept) = access.find_kept(db, pledge.request_id)
      some(Move(id, pledge, kept_id, kept))
    } else {
      none
    },
  }
}
