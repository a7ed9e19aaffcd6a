// Has a lead do things to one person in any order, and compares the result with a plain model.
import server/scenarios { TestClient }
import ./departments
import ./logins { appointing, invited, signed_in }
import ./main { play }
import ./people { Person, Position }

type Job = head_of_events | onlooker | developer | lead
type Step = invite(Job) | appoint(Job) | disable | enable | uninvite

// The model, which is none while Ann has no account.
data Ann { job: Job, has_joined: Bool = false, is_disabled: Bool = false }

// Gives what the step makes of her, which is no different if it should be refused.
fn after(step: Step, before: Ann?) -> Ann? {
  ann = before else return if step is :invite(job) { Ann { job } } else { none }
  match step {
    :invite(job) if not ann.has_joined and not ann.is_disabled => Ann { job }
    :appoint(job) if not (ann.is_disabled and job is :head_of_events) => Ann { ..ann, job }
    :disable if ann.job is :head_of_events => Ann { ..ann, job: :onlooker, is_disabled: true }
    :disable => Ann { ..ann, is_disabled: true }
    :enable => Ann { ..ann, is_disabled: false }
    :uninvite if not ann.has_joined => none
    else => ann
  }
}

fn position(job: Job, events: Str) -> Position {
  match job {
    :head_of_events => Position { role: :head, department_id: events }
    :onlooker => Position { role: :head }
    :developer => Position { role: :developer }
    :lead => Position { role: :lead }
  }
}

fn listed(lead: TestClient) -> Person? {
  lead.send(Server.people.list()).first_where(it => it.name == "Ann")
}

fn take_step(lead: TestClient, events: Str, step: Step) {
  shown = listed(lead)
  id = shown?.id else "nobody"
  match step {
    :invite(job) => lead.send(Server.people.invite(position(job, events), "Ann", "ann@example.com"))
    :appoint(job) => {
      change = appointing(id, shown?.position else Position { role: :head }, position(job, events))
      _ = lead.send(change)
    }
    :disable | :enable => {
      _ = lead.send(Server.people.set_disabled(id, step is :disable))
    }
    :uninvite => lead.send(Server.people.withdraw(id))
  }
}

// Tries each step on each state that she can be in.
fn every_step_from_every_state() -> List<Step> {
  var choices: List<Step> = [:disable, :enable, :uninvite], steps = List<Step>()
  for job in Job.all { choices.extend([:invite(job), :appoint(job)]) }
  for choice in choices {
    for job in Job.all {
      for last in [Step.enable, Step.disable, Step.uninvite] {
        steps.extend([:invite(job), :enable, :appoint(job), last, choice])
      }
    }
  }

  steps
}

test "a department's heads are just those who were appointed, and haven't left" with scenarios {
  set_time_limit(5m)
  play(() => {
    lead = signed_in("admin")
    events = lead.send(Server.departments.add("Events", 10))
    has_joined = each(true, false)
    if has_joined { _ = invited("Ann") } else { take_step(lead, events, :invite(:onlooker)) }
    var model: Ann? = Ann { job: :onlooker, has_joined }
    for step in every_step_from_every_state() {
      take_step(lead, events, step) catch e { expect e.kind is :invalid | :not_found }
      model = after(step, model)
      shown = listed(lead)
      expect shown?.position == model.map(ann => position(ann.job, events))
      expect shown?.is_disabled == model?.is_disabled

      heads = lead.send(Server.departments.list())[0].heads
      expect heads.size == if model?.job == :head_of_events { 1 } else { 0 }
      expect heads.is_empty() or shown?.is_disabled == false
    }
  })
}
