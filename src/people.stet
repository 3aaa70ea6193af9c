// What auditors and admins do to other people's accounts. Each can change those of a lower rank,
// and admins can also demote or disable each other. Nobody can change their own, so an admin is
// always left.
//
// Nothing here sets a password or an address, since whoever can do that can sign in as anyone, and
// read what's private to them. People choose their own passwords, by a link that's mailed to them.
import calls { Edit }
import fields
import server/backend { After, Staff, Tx, User }
import server/members
import server/password_reset
import ./access
import ./account
import ./mailing
import ./records { Name }
import ./roles
import ./roles { Role }
import ./state { database, State }

// If the role went to whoever joined first, a stranger could take over a new server. If no admin
// can sign in, a new ADMIN_EMAIL adds another, who can then disable the old ones.
pub fn add_first_admin() {
  members.add_admin_from_env_with(
    "ADMIN_EMAIL",
    "ADMIN_PASSWORD",
    database,
    Role.admin.rank(),
    (draft, admin) => { draft.state.names.insert(admin.id, "Admin") },
  )
}

pub data Person {
  key id: Text,
  name: Name,
  email: Text,
  role: Role,
  factory_id: Text?,
  factory: Text?,
  is_invited: Bool,
  is_disabled: Bool,
  may_change: Bool,
}

pub Person is fields.Fields

export query list(staff: Staff) -> List<Person> {
  db = database.state()
  database.members().list().items.map(member => person(db, staff, member))
}

fn person(db: State, staff: Staff, member: members.Member) -> Person {
  factory_id = db.contacts.get(member.id)
  factory = factory_id.map(id => access.viewer(db, User.of_staff(staff), id).factory(db))
  Person {
    id: member.id,
    name: account.name_of(db.names, member.id),
    email: member.name,
    role: roles.with_rank(member.role),
    factory_id,
    factory: factory?.details.name,
    is_invited: member.invited,
    is_disabled: member.disabled,
    may_change: member.role < staff.role
      or (member.role == staff.role and staff.role >= Role.admin.rank() and member.id != staff.id),
  }
}

// Adds an account, and mails them a link. Until they've used it, the same invitation sends a new
// one. Checking the mail settings needs a port, which a transaction can't use. So this returns
// `After`, and Invitation's `save` is the transaction.
export mutation invite(
  _: Staff,
  name: Name,
  email: Text,
  role: Role,
  factory_id: Text? = none,
) -> After<Invitation, ()> {
  mailing.check_can_send()
  After(Invitation { name, email, role, factory_id })
}

data Invitation { name: Name, email: Text, role: Role, factory_id: Text? }

Invitation is backend.Change {
  fn save(self, staff: Staff, edit db: State, edit tx: Tx) {
    if @role is not :contact { roles.check_at_least(staff.role, :admin) }
    member = password_reset.invite(edit tx, @email, members.as_staff(staff), database)
    is_same = member.role == @role.rank() and db.contacts.get(member.id) == @factory_id
    if db.names.has(member.id) and not is_same {
      fail calls.invalid(
        "That address has already been invited, with another role or factory. You can change those under People.",
        field: "email",
      )
    }

    members.set_role(edit tx, member.id, @role.rank(), members.as_staff(staff), database)
    db.names.put(member.id, @name)
    link(edit db, member.id, @role, @factory_id)
  }
}

// This takes only an id, so that a screen that's behind can't undo a change to their access.
export mutation send_new_link(_: Staff, id: Text) -> After<NewLink, ()> {
  mailing.check_can_send()
  After(NewLink { id })
}

data NewLink { id: Text }

NewLink is backend.Change {
  fn save(self, staff: Staff, edit _db: State, edit tx: Tx) {
    member = tx.members.get(@id) else fail calls.not_found(account_removed)
    _ = password_reset.invite(edit tx, member.name, members.as_staff(staff), database)
  }
}

const account_removed = "That person's account has been removed."

// Removes someone who hasn't accepted, which ends their link and frees their address.
export mutation withdraw(staff: Staff, edit db: State, edit tx: Tx, id: Text) {
  members.withdraw_invitation(edit tx, id, members.as_staff(staff), database)
  db.names.remove(id)
  db.contacts.remove(id)
}

// A contact who becomes an auditor leaves their factory.
export mutation set_role(staff: Staff, edit db: State, edit tx: Tx, id: Text, role: Role) {
  roles.check_at_least(staff.role, :admin)
  members.set_role(edit tx, id, role.rank(), members.as_staff(staff), database)
  if role is not :contact { db.contacts.remove(id) }
}

// Moves a contact to another factory, or to none.
export mutation set_factory(
  _: Staff,
  edit db: State,
  edit tx: Tx,
  id: Text,
  change: Edit<Text?>,
) -> Text? {
  member = tx.members.get(id) else fail calls.not_found(account_removed)
  factory_id = change.over(db.contacts.get(id))
  link(edit db, id, roles.with_rank(member.role), factory_id)
  factory_id
}

fn link(edit db: State, user_id: Str, role: Role, factory_id: Text?) {
  id = factory_id else return db.contacts.remove(user_id)
  if role is not :contact { fail calls.invalid("An auditor can't belong to a factory.") }
  if not db.factories.has(id) { fail calls.not_found("We can't find that factory.") }
  db.contacts.put(user_id, id)
}

// For someone who has left. They're signed out and can't sign in, and their rows stay.
export mutation set_disabled(
  staff: Staff,
  edit _db: State,
  edit tx: Tx,
  id: Text,
  is_disabled: Bool,
) {
  if is_disabled {
    members.disable(edit tx, id, members.as_staff(staff), database)
  } else {
    members.enable(edit tx, id, members.as_staff(staff), database)
  }
}
