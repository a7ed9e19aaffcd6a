// What the server saves. rules.stet says how it may change. Rows are held in memory, and each
// change is synced to a log on disk before the reply is sent.
import server/members
import server/saved_state
import server/store
import ../share/quarters { Quarter }
import ./records {
  Budget, Department, Event, EventIndexes, MergeIndexes, Pledges, Refund, Request, RequestIndexes,
}
import ./roles { Role }
import ./rules

// A form shows the message that follows each `where`.
pub type UserName = Text
  where not it.is_blank() and it.char_count() <= 100, "Enter a name of up to 100 characters."

// Everyone who is signed in may see all of these rows.
pub type State {
  // By user id. Show these to others, and not email addresses.
  pub names: store.Table<Text, UserName> = store.Table(),
  pub departments: store.Table<Text, Department> = store.Table(),  // by id
  pub heads: store.Table<Text, Text> = store.Table(),  // a department's id, by its head's user id

  // The id of the lead who last sent each unaccepted invitation, by the invitee's. One that was
  // sent before these were recorded has no row.
  pub senders: store.Table<Text, Text> = store.Table(),

  // By department id and quarter. Read these with `budget`, since a row is only saved when needed.
  pub budgets: store.Table<(Text, Quarter), Budget> = store.Table(),
  pub requests: store.Table<Text, Request, store.InMemory, RequestIndexes> = store.Table(),
  pub pledges: Pledges = store.Table(),
  pub refunds: store.Table<(Text, Text), Refund> = store.Table(),  // by department and request id
  pub events: store.Table<Text, Event, store.InMemory, EventIndexes> = store.Table(),
  pub backed_count: Int = 0,  // how many requests have ever been fully backed

  // The kept request's id, by its duplicate's. After a chain of merges, it's the one at the end.
  pub merges: store.Table<Text, Text, store.InMemory, MergeIndexes> = store.Table(),
}

pub State is store.Tables

pub fn State.budget(self, department_id: Str, quarter: Quarter) -> Budget {
  // The rules and the mutations both call this, so only this claim would notice a mistake in it.
  claim if @budgets.row((department_id, quarter)) is some(saved) {
    result == saved
  } else {
    result.pledged == 0 and result.allowance == (@departments.row(department_id)?.usual_days else 0)
  }

  @budgets.get((department_id, quarter))
    else Budget { allowance: @departments.get(department_id)?.usual_days else 0 }
}

// The ids of the requests that were fully backed before this one, and haven't been started.
pub fn State.waiting_ahead_of(self, request: Request) -> Set<Text> {
  claim every id: Text {
    result.has(id) == (@requests.row(id) is some(other) and other.is_ahead_of(request))
  }

  place = request.place else return Set()
  Set.of(@requests.all_by(it => it.waiting).before(place).keys())
}

// The ids of the requests for which this is the kept one, in the order that they were posted.
pub fn State.duplicates_of(self, kept_id: Str) -> List<Text> {
  claim every id: Text { result.has(id) == (@merges.row(id) == kept_id) }
  claim if result.size > 0 { @merges.row(result[0]) == kept_id }

  @merges.all_with_key(it => it.kept, kept_id).keys()
}

pub const database = saved_state.Database<State>.new()

// Users sign in with an email address that they've shown is theirs. Their session is in a cookie.
pub const store_options: saved_state.Options = saved_state.Options {
  members: members.Options {
    token_transport: :cookie,
    names: :confirmed_emails,
    // So that a lead who leaves can be removed by another.
    top_role: Role.lead.rank(),
  },
}

pub State is saved_state.Stored {
  keeps_members = true
  keeps_jobs = true
  staff_role = Role.lead.rank()  // The lowest rank for an export that takes `Staff`.

  // This runs after every change, whichever mutation, job or sign-up made it. If a rule is broken,
  // nothing is saved. Each `proved require` has it proved that no mutation breaks that rule.
  fn rules(before: State, after: State, edit tx: saved_state.Tx) {
    own_name =
      tx.keeps_rule("only a lead can set someone else's name", rules.own_name(before, after, tx))
    proved require own_name

    distinct_names =
      tx.keeps_rule("nobody takes a name that's in use", rules.distinct_names(before, after))
    proved require distinct_names

    legible_names = tx.keeps_rule("a new name is legible", rules.legible_names(before, after))
    proved require legible_names

    // The proofs can't see the accounts, so this one is only checked.
    tx.guard_rule(
      "an invitation lasts only while its sender is a lead",
      rules.vouched_invitations(before, after, tx),
    )

    lead_sets_up = tx.keeps_rule(
      "only a lead sets up departments and their heads",
      rules.lead_sets_up(before, after, tx),
    )
    proved require lead_sets_up

    distinct_departments =
      tx.keeps_rule("no department takes another's name", rules.distinct_departments(before, after))
    proved require distinct_departments

    lasting_departments =
      tx.keeps_rule("a department is never deleted", rules.lasting_departments(before, after))
    proved require lasting_departments

    lead_allots =
      tx.keeps_rule("only a lead sets an allowance", rules.lead_allots(before, after, tx))
    proved require lead_allots

    own_wording = tx.keeps_rule(
      "only its department words a request, until it's priced",
      rules.own_wording(before, after, tx),
    )
    proved require own_wording

    lasting_requests =
      tx.keeps_rule("a request is never deleted", rules.lasting_requests(before, after))
    proved require lasting_requests

    unpriced_at_first =
      tx.keeps_rule("a request begins unpriced", rules.unpriced_at_first(before, after))
    proved require unpriced_at_first

    plain_titles =
      tx.keeps_rule("a new title has no direction marks", rules.plain_titles(before, after))
    proved require plain_titles

    team_prices =
      tx.keeps_rule("only the web team sets a price", rules.team_prices(before, after, tx))
    proved require team_prices

    lasting_prices =
      tx.keeps_rule("a request never loses its price", rules.lasting_prices(before, after))
    proved require lasting_prices

    own_closing = tx.keeps_rule(
      "a head closes only her own requests, and reopens none",
      rules.own_closing(before, after, tx),
    )
    proved require own_closing

    spares_backers = tx.keeps_rule(
      "a head can't close a request that another department is backing",
      rules.spares_backers(before, after, tx),
    )
    proved require spares_backers

    spares_duplicates = tx.keeps_rule(
      "a head can't close a request that has had another merged into it",
      rules.spares_duplicates(before, after, tx),
    )
    proved require spares_duplicates

    team_merges = tx.keeps_rule(
      "only the web team merges a request, into another that's open",
      rules.team_merges(before, after, tx),
    )
    proved require team_merges

    final_merges = tx.keeps_rule("merging is final", rules.final_merges(before, after))
    proved require final_merges

    true_chains = tx.keeps_rule(
      "a duplicate's kept request is at the end of its chain of merges",
      rules.true_chains(before, after),
    )
    proved require true_chains

    own_pledges = tx.keeps_rule(
      "only its department makes, moves or withdraws a pledge",
      rules.own_pledges(before, after, tx),
    )
    proved require own_pledges

    timely_pledges = tx.keeps_rule(
      "a pledge is to an open request, from this quarter's days",
      rules.timely_pledges(before, after, tx),
    )
    proved require timely_pledges

    true_moves = tx.keeps_rule(
      "days only move from a duplicate to its kept request, and keep their quarter",
      rules.true_moves(before, after),
    )
    proved require true_moves

    free_moves = tx.keeps_rule(
      "no merge or move changes what a department is allowed, or has pledged",
      rules.free_moves(before, after),
    )
    proved require free_moves

    final_pledges = tx.keeps_rule(
      "pledges are final once a request is fully backed",
      rules.final_pledges(before, after),
    )
    proved require final_pledges

    fair_places = tx.keeps_rule(
      "requests queue in the order they became fully backed",
      rules.fair_places(before, after),
    )
    proved require fair_places

    built_in_turn = tx.keeps_rule(
      "only the web team starts, ships or puts back a request, and it starts from the front",
      rules.built_in_turn(before, after, tx),
    )
    proved require built_in_turn

    lead_abandons = tx.keeps_rule(
      "only a lead abandons a request, and only one that's waiting or being built",
      rules.lead_abandons(before, after, tx),
    )
    proved require lead_abandons

    final_backing = tx.keeps_rule(
      "a fully backed request waits or is built until it's shipped or abandoned, which is final",
      rules.final_backing(before, after),
    )
    proved require final_backing

    free_put_backs = tx.keeps_rule(
      "putting a request back changes no price, pledge or allowance",
      rules.free_put_backs(before, after),
    )
    proved require free_put_backs

    fair_refunds = tx.keeps_rule(
      "a backer gets its days back once, and no more than it pledged",
      rules.fair_refunds(before, after, tx),
    )
    proved require fair_refunds

    true_history = tx.keeps_rule(
      "history is only added to, in one's own name",
      rules.true_history(before, after, tx),
    )
    proved require true_history

    full_history =
      tx.keeps_rule("each change to a request is recorded", rules.full_history(before, after))
    proved require full_history

    no_floods =
      tx.keeps_rule("nobody adds more than the daily limit", rules.no_floods(before, after))
    proved require no_floods

    true_authors = tx.keeps_rule(
      "requests and pledges are made in one's own name",
      rules.true_authors(before, after, tx),
    )
    proved require true_authors
  }

  // The types in records.stet keep a Budget's total within its allowance, and a Request's within
  // its price. These tie each of those totals to the pledges themselves.
  fn invariants(before: State, after: State, edit checks: saved_state.Checks) {
    budgets_add_up = after.pledges.totals_match(
      before.pledges,
      key: pledge => (pledge.department_id, pledge.quarter),
      amount: pledge => pledge.days,
      totals: after.budgets,
      totals_before: before.budgets,
      total: budget => budget.pledged,
    )
    kept_budgets =
      checks.keeps_rule("a department's total is the sum of its pledges", budgets_add_up)
    proved require kept_budgets

    requests_add_up = after.pledges.totals_match(
      before.pledges,
      key: pledge => pledge.request_id,
      amount: pledge => pledge.days,
      totals: after.requests,
      totals_before: before.requests,
      total: request => request.pledged,
    )
    kept_requests =
      checks.keeps_rule("a request's total is the sum of its pledges", requests_add_up)
    proved require kept_requests
  }
}
