// The rules that `State.rules` holds every change to. Each returns whether the change from `before`
// to `after` keeps it. A row is none before it's added, and after it's removed.
//
// Nothing here calls access.stet, so a slip there can't loosen a rule.
import time
import server/saved_state { Tx }
import server/store { Indexes, InMemory, SavedKey, Table }
import ../share/quarters { Quarter }
import ./names
import ./records { daily_limit, Pledge, pledged_by, Request, Stage }
import ./roles { Role }
import ./state { State }

// The department that the person who makes a change is the head of.
pub fn headed_by(before: State, tx: Tx) -> Text? {
  if is_web_team(tx) { none } else { before.heads.get(tx.user_id) }
}

pub fn is_web_team(tx: Tx) -> Bool { tx.role >= Role.developer.rank() }
pub fn is_lead(tx: Tx) -> Bool { tx.role >= Role.lead.rank() }

// Whether `matches` is true of some row that was added, edited or removed. The store only has
// `all_changes`, which asks that of every such row.
fn any_change<K: SavedKey, V: Copy + Owned + Equal, By: Indexes<K, V>>(
  before: Table<K, V, InMemory, By>,
  after: Table<K, V, InMemory, By>,
  matches: fn(V?, V?) -> Bool,
) -> Bool {
  not after.all_changes(before, (_, earlier, later) => not matches(earlier, later))
}

// This reads only the change's edits, where comparing the two tables would read every row.
fn is_unchanged<K: SavedKey, V: Copy + Owned + Equal, By: Indexes<K, V>>(
  before: Table<K, V, InMemory, By>,
  after: Table<K, V, InMemory, By>,
) -> Bool {
  not any_change(before, after, (_, _) => true)
}

// ## People, departments and allowances

pub fn own_name(before: State, after: State, tx: Tx) -> Bool {
  is_lead(tx) or after.names.all_changes(before.names, (user_id, _, _) => user_id == tx.user_id)
}

pub fn distinct_names(before: State, after: State) -> Bool {
  after.names.all_changes(before.names, (user_id, _, later) => {
    name = later else return true
    not names.is_taken(after, user_id, name)
  })
}

pub fn legible_names(before: State, after: State) -> Bool {
  after.names.all_new_values(before.names, name => name, name => names.is_legible(name))
    and after.departments.all_new_values(
      before.departments,
      it => it.name,
      name => names.is_legible(name),
    )
}

// Its sender is recorded truly, is still a lead, and isn't forgotten while it could be accepted.
pub fn vouched_invitations(before: State, after: State, tx: Tx) -> Bool {
  are_recorded = after.senders.all_changes(before.senders, (invitee_id, _, later) => {
    sender_id = later else return tx.members.get(invitee_id)?.invited != true
    sender_id == tx.user_id
  })

  are_recorded and after.senders.all().values().all(id => {
    tx.members.get(id) is some(sender) and sender.role >= Role.lead.rank() and not sender.disabled
  })
}

pub fn lead_sets_up(before: State, after: State, tx: Tx) -> Bool {
  if is_lead(tx) { return true }
  is_unchanged(before.departments, after.departments) and is_unchanged(before.heads, after.heads)
}

pub fn distinct_departments(before: State, after: State) -> Bool {
  after.departments.all_changes(before.departments, (id, earlier, later) => {
    now = later else return true
    earlier?.name == now.name or not names.is_taken_by_department(after, id, now.name)
  })
}

// Requests, pledges and history all refer to departments, so not even a lead may remove one.
pub fn lasting_departments(before: State, after: State) -> Bool {
  after.departments.all_changes(before.departments, (_, _, later) => later is not none)
}

pub fn lead_allots(before: State, after: State, tx: Tx) -> Bool {
  if is_lead(tx) { return true }
  after.budgets.all_changes(before.budgets, (key, _, budget) => {
    budget?.allowance == before.budget(key.0, key.1).allowance
  })
}

// ## Requests

pub fn own_wording(before: State, after: State, tx: Tx) -> Bool {
  after.requests.all_changes(before.requests, (_, earlier, later) => {
    now = later else return false
    is_own = now.department_id == headed_by(before, tx)
    was = earlier else return is_own
    is_same = now.title == was.title and now.need == was.need
    now.department_id == was.department_id and (is_same or (is_own and was.price is none))
  })
}

pub fn lasting_requests(before: State, after: State) -> Bool {
  after.requests.all_changes(before.requests, (_, _, later) => later is not none)
}

pub fn unpriced_at_first(before: State, after: State) -> Bool {
  after.requests.all_changes(before.requests, (_, earlier, later) => {
    earlier is not none or later?.stage == :unpriced
  })
}

pub fn plain_titles(before: State, after: State) -> Bool {
  after.requests.all_new_values(
    before.requests,
    it => it.title,
    title => not names.has_direction_mark(title),
  )
}

pub fn team_prices(before: State, after: State, tx: Tx) -> Bool {
  if is_web_team(tx) { return true }
  after.requests.all_changes(before.requests, (_, earlier, later) => earlier?.price == later?.price)
}

// Otherwise its wording could be changed after all.
pub fn lasting_prices(before: State, after: State) -> Bool {
  after.requests.all_changes(before.requests, (_, earlier, later) => {
    earlier?.price is none or later?.price is not none
  })
}

pub fn own_closing(before: State, after: State, tx: Tx) -> Bool {
  if is_web_team(tx) { return true }
  after.requests.all_changes(before.requests, (_, earlier, later) => {
    match (earlier?.stage == :closed, later?.stage == :closed) {
      (false, true) => later?.department_id == headed_by(before, tx)
      (true, false) => false
      else => true
    }
  })
}

pub fn spares_backers(before: State, after: State, tx: Tx) -> Bool {
  if is_web_team(tx) { return true }
  after.requests.all_changes(before.requests, (id, earlier, later) => {
    if earlier?.stage == :closed or later?.stage != :closed { return true }
    pledges = before.pledges.all_with_key(it => it.request, id).values()
    pledges.all(pledge => pledge.department_id == headed_by(before, tx))
  })
}

pub fn spares_duplicates(before: State, after: State, tx: Tx) -> Bool {
  if is_web_team(tx) { return true }
  after.requests.all_changes(before.requests, (id, earlier, later) => {
    earlier?.stage == :closed or later?.stage != :closed or before.duplicates_of(id).is_empty()
  })
}

// ## Merges

// `final_backing` keeps a fully backed request from being merged.
pub fn team_merges(before: State, after: State, tx: Tx) -> Bool {
  after.requests.all_changes(before.requests, (id, earlier, later) => {
    if earlier?.stage == :merged or later?.stage != :merged { return true }
    kept_id = after.merges.get(id) else return false
    is_web_team(tx)
      and after.requests.get(kept_id)?.stage == :open
      and after.requests.get(kept_id) == before.requests.get(kept_id)
  })
}

pub fn final_merges(before: State, after: State) -> Bool {
  after.requests.all_changes(before.requests, (_, earlier, later) => {
    was = earlier else return true
    if was.stage is not :merged { return true }
    now = later else return false
    now.stage is :merged
      and now.title == was.title
      and now.need == was.need
      and now.price == was.price
  })
}

// A duplicate gets its kept request as it's merged, and gets another just when that one is merged.
pub fn true_chains(before: State, after: State) -> Bool {
  after.merges.all_changes(before.merges, (id, earlier, later) => {
    kept_id = later else return false
    merged_id = earlier else id
    before.requests.get(merged_id)?.stage != :merged
      and after.requests.get(merged_id)?.stage == :merged
      and after.merges.get(merged_id) == kept_id
      and after.duplicates_of(merged_id).is_empty()
  })
}

// ## Pledges

// A pledge is only edited to leave the rest of it behind, when part of it is moved.
pub fn own_pledges(before: State, after: State, tx: Tx) -> Bool {
  after.pledges.all_changes(before.pledges, (_, earlier, later) => {
    match (earlier, later) {
      (none, some(pledge)) | (some(pledge), none) => pledge.department_id == headed_by(before, tx)
      (some(was), some(rest)) => {
        was.department_id == headed_by(before, tx)
          and is_a_move(before, after)
          and rest == Pledge { ..was, days: rest.days }
      }
      else => false
    }
  })
}

// `true_moves` says which quarter a moved pledge is charged to.
pub fn timely_pledges(before: State, after: State, tx: Tx) -> Bool {
  after.pledges.all_changes(before.pledges, (_, earlier, later) => {
    (none, some(made)) = (earlier, later) else return true
    before.requests.get(made.request_id)?.stage == :open
      and (made.quarter == Quarter.at(tx.now) or is_a_move(before, after))
  })
}

// Whether a change both makes a pledge, and edits or removes one.
fn is_a_move(before: State, after: State) -> Bool {
  any_change(before.pledges, after.pledges, (earlier, _) => earlier is none)
    and any_change(before.pledges, after.pledges, (earlier, _) => earlier is not none)
}

// The new pledge has just the days that the old one lost, from the same department and quarter.
pub fn true_moves(before: State, after: State) -> Bool {
  after.pledges.all_changes(before.pledges, (_, earlier, rest) => {
    source = earlier else return true
    after.pledges.all_changes(before.pledges, (_, replaced, later) => {
      (none, some(made)) = (replaced, later) else return true
      made.request_id == before.merges.get(source.request_id)
        and made.department_id == source.department_id
        and made.quarter == source.quarter
        and made.days == source.days - (rest?.days else 0)
    })
  })
}

pub fn free_moves(before: State, after: State) -> Bool {
  is_a_merge = any_change(before.merges, after.merges, (_, _) => true)
  if is_a_merge or is_a_move(before, after) { keeps_allowances(before, after) } else { true }
}

// Whether every department is allowed as much as before, and has pledged as much, in every quarter.
fn keeps_allowances(before: State, after: State) -> Bool {
  is_unchanged(before.budgets, after.budgets)
    and is_unchanged(before.departments, after.departments)
}

pub fn final_pledges(before: State, after: State) -> Bool {
  after.pledges.all_old_rows(before.pledges, pledge => {
    before.requests.get(pledge.request_id)?.place is none
  })
}

// ## The queue

// A request that has a place keeps it, and its price. A new place is after all the earlier ones.
pub fn fair_places(before: State, after: State) -> Bool {
  if after.backed_count < before.backed_count { return false }
  after.requests.all_changes(before.requests, (_, earlier, later) => {
    if earlier?.place is not none {
      return later?.place == earlier?.place and later?.price == earlier?.price
    }

    place = later?.place else return true
    before.backed_count < place <= after.backed_count
  })
}

pub fn built_in_turn(before: State, after: State, tx: Tx) -> Bool {
  all_stage_changes(before, after, (was, stage) => match (was.stage, stage) {
    (:queued, :building) => is_web_team(tx) and before.waiting_ahead_of(was).is_empty()
    (:building, :shipped | :queued) => is_web_team(tx)
    else => stage is not (:building | :shipped)
  })
}

pub fn lead_abandons(before: State, after: State, tx: Tx) -> Bool {
  all_stage_changes(before, after, (was, stage) => {
    stage is not :abandoned or (is_lead(tx) and was.stage is :queued | :building)
  })
}

// Once it's fully backed, a request is never closed, merged or opened again. Once it's shipped or
// abandoned, it stays so.
pub fn final_backing(before: State, after: State) -> Bool {
  all_stage_changes(before, after, (was, stage) => {
    if was.place is none { return true }
    was.stage is :queued | :building and stage is :queued | :building | :shipped | :abandoned
  })
}

// For each request whose stage changed, `rule` is given the request as it was, and its new stage.
fn all_stage_changes(before: State, after: State, rule: fn(Request, Stage) -> Bool) -> Bool {
  after.requests.all_changes(before.requests, (_, earlier, later) => {
    (some(was), some(now)) = (earlier, later) else return true
    was.stage == now.stage or rule(was, now.stage)
  })
}

pub fn free_put_backs(before: State, after: State) -> Bool {
  puts_back = any_change(before.requests, after.requests, (earlier, later) => {
    earlier?.stage == :building and later?.stage == :queued
  })

  if not puts_back { return true }
  after.requests.all_changes(before.requests, (_, earlier, later) => earlier?.price == later?.price)
    and is_unchanged(before.pledges, after.pledges)
    and keeps_allowances(before, after)
}

// A refund is saved as its request is abandoned, which `final_backing` allows only once.
pub fn fair_refunds(before: State, after: State, tx: Tx) -> Bool {
  after.refunds.all_changes(before.refunds, (ids, earlier, later) => {
    (department_id, request_id) = ids
    refund = later else return false
    earlier is none
      and before.requests.get(request_id)?.stage != :abandoned
      and after.requests.get(request_id)?.stage == :abandoned
      and refund.quarter == Quarter.at(tx.now)
      and refund.days <= pledged_by(before.pledges, department_id, request_id)
      and refund.days
        == after.budget(department_id, refund.quarter).allowance
          - before.budget(department_id, refund.quarter).allowance
  })
}

// ## History

pub fn true_history(before: State, after: State, tx: Tx) -> Bool {
  after.events.all_changes(before.events, (_, earlier, later) => {
    event = later else return false
    earlier is none
      and event.author_id == tx.user_id
      and event.role == role_of_author(tx)
      and event.department_id == headed_by(before, tx)
      and event.at == tx.now
  })
}

fn role_of_author(tx: Tx) -> Role {
  if is_lead(tx) { :lead } else if is_web_team(tx) { :developer } else { :head }
}

// A pledge or a withdrawal changes its request's total, so this covers those too.
pub fn full_history(before: State, after: State) -> Bool {
  after.requests.all_changes(before.requests, (id, _, _) => {
    any_change(before.events, after.events, (_, event) => event?.request_id == id)
  })
}

pub fn no_floods(before: State, after: State) -> Bool {
  after.events.all_changes(before.events, (_, _, later) => {
    event = later else return true
    count = after.events.count_by(it => it.counted, (event.author_id, time.date(event.at)))
    count <= daily_limit or not event.what.counts_toward_limit()
  })
}

// For the claims of when a mutation is accepted.
pub spec fn is_under_limit(before: State, tx: Tx) -> Bool {
  before.events.count_by(it => it.counted, (tx.user_id, time.date(tx.now))) < daily_limit
}

// The page also says who posted each request, and who made each pledge.
pub fn true_authors(before: State, after: State, tx: Tx) -> Bool {
  after.pledges.all_new_values(before.pledges, it => it.author_id, id => id == tx.user_id)
    and after.requests.all_changes(before.requests, (_, earlier, later) => {
      later?.author_id == (earlier?.author_id else tx.user_id)
    })
}
