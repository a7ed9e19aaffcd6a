// Who may do what. Queries and mutations ask these functions, and don't test the user themselves.
// Everyone who is signed in may read the whole board.
import ./roles
import ./state { State }

// Someone who is signed in, as far as their rights go. An onlooker is a head with no department.
pub type Actor = onlooker | head(department_id: Text) | developer | lead

pub fn actor(db: State, user_id: Str, rank: Int) -> Actor {
  match roles.with_rank(rank) {
    :lead => :lead
    :developer => :developer
    :head => if db.heads.get(user_id) is some(id) { :head(id) } else { :onlooker }
  }
}

pub fn Actor.department_id(self) -> Text? {
  if self is :head(id) { id } else { none }
}

pub type Action = manage

// Says why they may not, or gives none if they may. The page is sent these answers, so it offers
// only what the server would allow. The first row that matches wins.
pub table refusal(actor: Actor, action: Action) -> Str? {
  :lead | :manage => none
  _     | :manage => "Only a lead can do that."
}
