// Who may do what. Queries and mutations ask these functions, and don't test the user themselves.
// Everyone who is signed in may read the whole board.
//
// The claims here say what kind of request a mutation is given. A release goes by them, and not by
// this code, to see that the mutation saves a valid one.
import calls
import server/backend { Tx }
import ./records { Department, Pledge, Request, Stage }
import ./roles
import ./state { State }

// Someone who is signed in, as far as their rights go. An onlooker is a head with no department.
pub type Actor = onlooker | head(department_id: Text) | developer | lead

pub fn actor(db: State, user_id: Str, rank: Int) -> Actor {
  match roles.with_rank(rank) {
    :lead => :lead
    :developer => :developer
    :head => if db.heads.get(user_id) is some(id) { :head(id) } else { :onlooker }
  }
}

pub fn Actor.department_id(self) -> Text? {
  if self is :head(id) { id } else { none }
}

pub fn find_department(db: State, id: Str) -> Department {
  db.departments.get(id) else fail calls.not_found("There's no such department.")
}

// Returns the id of the department that the caller heads, and refuses anyone else.
pub fn own_department(db: State, tx: Tx) -> Text {
  actor(db, tx.user_id, tx.role).department_id() else fail calls.forbidden(only_heads)
}

const only_heads = "Only the head of a department can do that."
const only_leads = "Only a lead can do that."
const only_web_team = "Only the web team can do that."

pub type Action = manage | post | build

// Says why they may not, or gives none if they may. The page is sent these answers, so it offers
// only what the server would allow. The first row that matches wins.
pub table refusal(actor: Actor, action: Action) -> Str? {
  :lead               | :manage => none
  _                   | :manage => only_leads
  :head(_)            | :post   => none
  _                   | :post   => only_heads
  :developer or :lead | :build  => none
  _                   | :build  => only_web_team
}

// ## Requests

pub type RequestAction =
  | reword
  | price
  | pledge
  | start
  | put_back
  | ship
  | close
  | reopen
  | abandon
  | merge

// Whether this is only done to a request that's fully backed. The others are only done to one that
// isn't.
fn RequestAction.is_after_backing(self) -> Bool { self is :start | :put_back | :ship | :abandon }

pub fn find_request(db: State, id: Str) -> Request {
  db.requests.get(id) else fail calls.not_found("There's no such request.")
}

// Returns the id of a duplicate's kept request, and that request.
pub fn find_kept(db: State, duplicate_id: Str) -> (Text, Request) {
  kept_id = db.merges.get(duplicate_id) else panic("a duplicate has a kept request")
  (kept_id, db.requests.get(kept_id) else panic("a request is never deleted"))
}

// Returns the request if the caller may do `action` to it now. Otherwise the page shows why not.
pub fn request(db: State, tx: Tx, id: Str, action: RequestAction) -> Request {
  claim if succeeds { (result.place is not none) == action.is_after_backing() }

  saved = find_request(db, id)
  if request_refusal(db, actor(db, tx.user_id, tx.role), id, saved, action) is some(reason) {
    fail calls.forbidden(reason)
  }

  saved
}

pub fn request_refusal(
  db: State,
  actor: Actor,
  id: Str,
  saved: Request,
  action: RequestAction,
) -> Str? {
  claim if result is none { (saved.place is not none) == action.is_after_backing() }

  is_own = actor.department_id() == saved.department_id
  if who_may(action, actor, is_own) is some(reason) { return reason }
  if when_allowed(action, saved.stage) is some(reason) { return reason }
  if action is :start and not db.waiting_ahead_of(saved).is_empty() {
    return "Another request is ahead of it in the queue."
  }

  if action is :close and is_own and is_backed_by_others(db, id, saved.department_id) {
    return "Another department is backing it, so only the web team can close it."
  }

  if action is :close and is_own and not db.duplicates_of(id).is_empty() {
    return "Another request has been merged into it, so only the web team can close it."
  }

  none
}

fn is_backed_by_others(db: State, request_id: Str, department_id: Str) -> Bool {
  pledges = db.pledges.all_with_key(it => it.request, request_id).values()
  pledges.any(pledge => pledge.department_id != department_id)
}

// `is_own` says that they head the department that posted the request.
table who_may(action: RequestAction, actor: Actor, is_own: Bool) -> Str? {
  :reword or :close | _                   | true => none
  :reword           | _                   | _    => "Only the department that posted it can do that."
  :pledge           | :head(_)            | _    => none
  :pledge           | _                   | _    => only_heads
  :abandon          | :lead               | _    => none
  :abandon          | _                   | _    => only_leads
  _                 | :developer or :lead | _    => none
  :close            | _                   | _    => "Only the web team, or the department that posted it, can do that."
  _                 | _                   | _    => only_web_team
}

table when_allowed(action: RequestAction, stage: Stage) -> Str? {
  _                  | :abandoned            => "It has been abandoned."
  _                  | :merged               => "It has been merged into another request."
  :merge             | :unpriced or :open    => none
  :merge             | :closed               => none
  :merge             | _                     => "It's already fully backed, so it can't be merged."
  :reopen            | :closed               => none
  :reopen            | _                     => "It isn't closed."
  _                  | :closed               => "It has been closed."
  :close             | :unpriced or :open    => none
  :close             | _                     => "It's already fully backed, so it will be built."
  :reword            | :unpriced             => none
  :reword            | _                     => "It has been priced, so its wording is fixed."
  :pledge            | :unpriced             => "It can't take pledges until it has a price."
  :pledge            | :open                 => none
  :pledge            | _                     => "It's already fully backed, so you keep your days."
  :price             | :unpriced or :open    => none
  :price             | _                     => "It's already fully backed, so its price is final."
  :start             | :queued               => none
  :start             | :building or :shipped => "It has already been started."
  :start             | _                     => "It isn't fully backed yet."
  :put_back          | :queued               => "It's already waiting in the queue."
  :ship or :put_back | :building             => none
  :ship or :put_back | :shipped              => "It has already shipped."
  :ship or :put_back | _                     => "It hasn't been started yet."
  :abandon           | :queued or :building  => none
  :abandon           | _                     => "Only a request that's waiting or being built can be abandoned."
}

// ## Pledges

pub type PledgeAction = withdraw | move

pub fn find_pledge(db: State, id: Str) -> Pledge {
  db.pledges.get(id) else fail calls.not_found("That pledge has already been withdrawn or moved.")
}

// Returns the request that a pledge is on, if the caller may do `action` to that pledge now.
// Otherwise the page shows why not.
pub fn request_of(db: State, tx: Tx, pledge: Pledge, action: PledgeAction) -> Request {
  claim if succeeds { result.place is none }
  claim if succeeds and action is :move { result.stage is :merged }

  saved = find_request(db, pledge.request_id)
  if pledge_refusal(db, actor(db, tx.user_id, tx.role), pledge, saved, action) is some(reason) {
    fail calls.forbidden(reason)
  }

  saved
}

// `saved` is the request that the pledge is on.
pub fn pledge_refusal(
  db: State,
  actor: Actor,
  pledge: Pledge,
  saved: Request,
  action: PledgeAction,
) -> Str? {
  claim if result is none { saved.place is none }
  claim if result is none and action is :move { saved.stage is :merged }

  is_own = actor.department_id() == pledge.department_id
  match action {
    :withdraw if not is_own => "Only the department that made a pledge can withdraw it."
    :withdraw if saved.place is not none => "It's already fully backed, so its pledges are final."
    :withdraw => none
    :move if not is_own => "Only the department that made a pledge can move it."
    :move if saved.stage is not :merged => "Only a merged request's pledges can be moved."
    :move => {
      (_, kept) = find_kept(db, pledge.request_id)
      when_movable(kept.stage)
    }
  }
}

fn when_movable(kept_stage: Stage) -> Str? {
  match kept_stage {
    :open => none
    :closed => "The kept request has been closed, so nothing was moved."
    :abandoned => "The kept request has been abandoned, so nothing was moved."
    :queued | :building | :shipped =>
      "The kept request is already fully backed, so nothing was moved."
    :unpriced | :merged => panic("a kept request has a price, and ends its chain")
  }
}
