// What leads do to other people's accounts. They can demote or disable each other too. Nobody can
// change their own, so a lead is always left.
//
// Nothing here sets a password or an address, since whoever can do that can sign in as anyone, and
// read what's private to them. People choose their own passwords, by a link that's mailed to them.
import calls { Seen }
import fields
import unicode
import server/backend { After, Staff, Tx }
import server/members
import server/password_reset
import ./account
import ./account { UserName }
import ./account_mail
import ./departments { Label }
import ./names
import ./roles
import ./roles { Role }
import ./state { database, State }

// If the role went to whoever joined first, a stranger could take over a new server. If no lead
// can sign in, a new ADMIN_EMAIL adds another, who can then disable the old ones.
pub fn add_first_admin() {
  members.add_admin_from_env_with(
    "ADMIN_EMAIL",
    "ADMIN_PASSWORD",
    database,
    Role.lead.rank(),
    (draft, admin) => { names.save_for_new_lead(edit draft.state, admin.id) },
  )
}

// What someone does here. `department_id` is only for a head, who has none if it's blank.
pub data Position { role: Role, department_id: Text = "" }

pub data Person {
  key id: Text,
  name: Text,
  email: Text,
  position: Position,
  department: Label?,
  is_invited: Bool,
  is_disabled: Bool,
  may_change: Bool,
}

pub Position is fields.Fields
pub Person is fields.Fields

export query list(staff: Staff) -> List<Person> {
  db = database.state()
  database.members().list().items.map(member => Person {
    id: member.id,
    name: account.name_of(db, member.id),
    email: member.name,
    position: position_of(db, member),
    department: db.heads.get(member.id).map(id => departments.label(db, id)),
    is_invited: member.invited,
    is_disabled: member.disabled,
    may_change: member.id != staff.id,
  })
}

fn position_of(db: State, member: members.Member) -> Position {
  Position { role: roles.with_rank(member.role), department_id: db.heads.get(member.id) else "" }
}

// Adds a member, and mails them a link. Until they've used it, inviting them again sends a new one.
// Checking the mail settings needs a port, which a transaction can't use. So this returns `After`,
// and Invitation's `save` is the transaction.
export mutation invite(
  _: Staff,
  position: Position,
  name: UserName,
  email: Text,
) -> After<Invitation, ()> {
  account_mail.check_can_send()
  After(Invitation { name, email, position })
}

data Invitation { name: UserName, email: Text, position: Position }

Invitation is backend.Change {
  fn save(self, staff: Staff, edit db: State, edit tx: Tx) {
    member = password_reset.invite(edit tx, @email, members.as_staff(staff), database)
    names.save(edit db, member.id, @name)
    appoint(staff, edit db, edit tx, member.id, @position)
    db.senders.put(member.id, tx.user_id)
  }
}

fn appoint(staff: Staff, edit db: State, edit tx: Tx, id: Str, position: Position) {
  members.set_role(edit tx, id, position.role.rank(), members.as_staff(staff), database)
  if position.role is not :head or position.department_id.is_empty() {
    db.heads.remove(id)
  } else if tx.members.get(id)?.disabled == true {
    fail calls.invalid("They've been disabled. Enable them before giving them a department.")
  } else if db.departments.has(position.department_id) {
    db.heads.put(id, position.department_id)
  } else {
    fail calls.invalid("There's no such department.")
  }
}

// Removes someone who hasn't accepted, which ends their link and frees their address.
export mutation withdraw(staff: Staff, edit db: State, edit tx: Tx, id: Text) {
  uninvite(staff, edit db, edit tx, id)
}

fn uninvite(staff: Staff, edit db: State, edit tx: Tx, id: Str) {
  members.withdraw_invitation(edit tx, id, members.as_staff(staff), database)
  db.names.remove(id)
  db.heads.remove(id)
  db.senders.remove(id)
}

// All that a lead needs to invite someone again.
pub data Invitee { key id: Text, name: Text, email: Text, role: Role, department: Label? }

// Withdraws the invitations that someone was the last to send, and returns whose they were.
fn withdraw_sent_by(staff: Staff, edit db: State, edit tx: Tx, sender_id: Str) -> List<Invitee> {
  var withdrawn = List<Invitee>()
  for id in db.senders.all().keys() {
    if db.senders.get(id) != sender_id { continue }
    member = tx.members.get(id) else panic("a sender is forgotten with the invitation")
    withdrawn.push(Invitee {
      id,
      name: account.name_of(db, id),
      email: member.name,
      role: roles.with_rank(member.role),
      department: db.heads.get(id).map(it => departments.label(db, it)),
    })

    uninvite(staff, edit db, edit tx, id)
  }

  withdrawn.sorted_by(it => unicode.name_key(it.name))
}

// Demoting a lead withdraws their invitations, and this returns whose those were. That's why it
// takes no Edit, which would have it return the position.
export mutation set_position(
  staff: Staff,
  edit db: State,
  edit tx: Tx,
  id: Text,
  seen: Seen<Position>,
  position: Position,
) -> List<Invitee> {
  member = tx.members.get(id) else fail calls.not_found("That account has been removed.")
  seen.check_unchanged(position_of(db, member))
  appoint(staff, edit db, edit tx, id, position)
  if position.role is :lead { [] } else { withdraw_sent_by(staff, edit db, edit tx, id) }
}

// For someone who has left. They're signed out, can't sign in, and no longer head a department.
// Their requests and pledges stay, since those are the department's. A lead's invitations are
// withdrawn, and this returns whose those were.
export mutation set_disabled(
  staff: Staff,
  edit db: State,
  edit tx: Tx,
  id: Text,
  is_disabled: Bool,
) -> List<Invitee> {
  if is_disabled {
    members.disable(edit tx, id, members.as_staff(staff), database)
    db.heads.remove(id)
    withdraw_sent_by(staff, edit db, edit tx, id)
  } else {
    members.enable(edit tx, id, members.as_staff(staff), database)
    []
  }
}
