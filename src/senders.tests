// Has several leads invite people and remove each other in any order, and compares who can then get
// in with a plain model.
import server/scenarios { kill, start }
import ./logins { accept, appointing, invited, send_invitation, signed_in }
import ./main { play }
import ./people { Person, Position }
import ./roles { Role }

// Al and Bo begin as leads. So does the first lead, whom no step removes.
type Name = al | bo | cy | di
type Sender = admin | al | bo | cy

type Step =
  | invite(Sender, Name, Role)
  | accept(Name)
  | appoint(Name, Role)
  | disable(Name)
  | enable(Name)
  | uninvite(Name)
  | crash

type Steps = List<Step> where it.size <= 12

// `sender` is none once they've accepted.
data Account { name: Text, role: Role, sender: Text? = none, is_disabled: Bool = false }

data Trial {
  accounts: List<Account>,
  links: Map<Text, Text> = Map(),  // the codes that should work, by invitee
  mailed: List<Text> = [],         // every code that hasn't been used
}

fn Trial.new() -> Trial {
  _ = (invited("al", :lead), invited("bo", :lead))
  Trial { accounts: ["admin", "al", "bo"].map(name => Account { name, role: :lead }) }
}

fn Trial.is_lead(self, name: Str) -> Bool {
  @accounts.any(
    it => it.name == name and it.role is :lead and it.sender is none and not it.is_disabled
  )
}

fn everyone() -> List<Person> { signed_in("admin").send(Server.people.list()) }

fn is_accepted(code: Str) -> Bool {
  accept(code) catch e {
    expect e.code == "bad-link"
    return false
  }

  true
}

// Takes a step on both sides, or on neither if the model says that it can't be taken.
fn Trial.take_step(edit self, step: Step) {
  match step {
    :invite(sender, name, role) => @invite(sender.name, name.name, role)
    :accept(name) | :appoint(name, _) | :disable(name) | :enable(name) | :uninvite(name) =>
      @change(@accounts.find_where(it => it.name == name.name) else return, step)
    :crash => {
      kill()
      start([])
    }
  }

  // An invitation lasts only while whoever sent it last is a lead.
  @accounts = @accounts.filter(it => @is_lead(it.sender else return true))
  invitees = @accounts.filter(it => it.sender is not none and not it.is_disabled)
  @links.retain((name, _) => invitees.any(it => it.name == name))
}

fn Trial.invite(edit self, sender: Str, name: Str, role: Role) {
  is_taken = @accounts.any(it => it.name == name and (it.sender is none or it.is_disabled))
  if is_taken or not @is_lead(sender) { return }
  code = send_invitation(signed_in(sender), name, Position { role })
  @accounts.retain(it => it.name != name)
  @accounts.push(Account { name, role, sender })
  @links[name] = code
  @mailed.push(code)
}

fn Trial.change(edit self, at: Int, step: Step) {
  edit account = @accounts[at]
  lead = signed_in("admin")
  shown = everyone().first_where(it => it.name == account.name) else panic("they're listed")
  match step {
    :accept(_) => {
      code = @links.get(account.name) else return
      expect is_accepted(code)
      @mailed.retain(it => it != code)
      account.sender = none
    }
    :appoint(_, role) => {
      _ = lead.send(appointing(shown.id, shown.position, Position { role }))
      account.role = role
    }
    :disable(_) | :enable(_) => {
      account.is_disabled = step is :disable(_)
      _ = lead.send(Server.people.set_disabled(shown.id, account.is_disabled))
    }
    :uninvite(_) if account.sender is not none => {
      lead.send(Server.people.withdraw(shown.id))
      _ = @accounts.remove(at)
    }
    else => {}
  }
}

fn expect_agreement(steps: [Step]) {
  var trial = Trial()
  for step in steps {
    trial.take_step(step)
    listed = everyone()
    expect listed.size == trial.accounts.size
    for account in trial.accounts {
      shown = listed.first_where(it => it.email == "{account.name}@example.com")
      expect shown?.position.role == account.role and shown?.is_disabled == account.is_disabled
      expect shown?.is_invited == (account.sender is not none)
    }
  }

  for code in trial.mailed { expect is_accepted(code) == trial.links.values().has(code) }
}

// So that a run begins with invitations to lose.
const opening: List<Step> = [:invite(:al, :cy, :lead), :invite(:bo, :di, :head)]

test "an invitation works just as long as its last sender stays a lead" (steps: Steps)
    with scenarios {
  set_time_limit(5m)
  play(() => expect_agreement(opening + steps))
}

// Generated steps seldom get this far.
test "that holds whatever happened to the invitation, and however its sender goes" with scenarios {
  set_time_limit(5m)
  play(() => {
    meanwhile: List<Step> = each(
      [:crash],
      [:accept(:cy), :invite(:cy, :di, :lead)],
      [:invite(:bo, :cy, :lead), :invite(:al, :di, :lead)],
      [:disable(:cy)],
      [:appoint(:cy, :head)],
      [:uninvite(:cy), :invite(:bo, :cy, :head)],
    )
    going: Step =
      each(:disable(:al), :appoint(:al, :developer), :appoint(:al, :head), :appoint(:al, :lead))
    expect_agreement(
      opening + meanwhile + [going, :enable(:al), :appoint(:al, :lead), :enable(:cy)]
    )
  })
}
