// The dialogs in which an auditor invites someone, or says which factory they belong to.
import editing { Draft }
import widgets/dialog { Dialog }
import widgets/toasts
import ../../src/factories { FactoryName }
import ../../src/people { Person }
import ../../src/records { Name }
import ../../src/roles { Role }
import ./layout { Field }

// With a `factory_id`, this invites a contact for that factory. Otherwise one is chosen from
// `listed`.
pub view InviteDialog(
  factory_id: Text? = none,
  listed: List<FactoryName> = [],
  may_give_roles: Bool = false,
  on.close,
) {
  var role = Role.contact

  fn invite(name: Name, email: Text, chosen_factory: Text?) {
    their_factory = if factory_id is none { chosen_factory } else { factory_id }
    await Server.people.invite(name, email, @role, their_factory)
    toasts.show("We've emailed {name} a link to choose a password.", kind: :success)
    await on.close()
  }

  <Dialog aria-label="Invite someone" on.close={on.close()}>
    <h2>
      if factory_id is none { "Invite someone" } else { "Invite a contact" }
    </h2>
    <form on.submit={await invite(form)}>
      <Field label="Their name" name="name" required autocomplete="off" autofocus/>
      <Field label="Their email" name="email" type="email" required autocomplete="off"/>
      if may_give_roles {
        <label>
          "Their role"
          <select value={edit @role}>
            for choice in Role.all { <option value={choice.name}>{choice.title}</option> }
          </select>
        </label>
      }
      <fieldset name="chosen_factory">
        if @role is :contact and factory_id is none {
          <label>
            "Their factory"
            <select name="chosen_factory" required>
              <option value="">"Choose a factory"</option>
              <FactoryOptions listed={listed}/>
            </select>
          </label>
        }
      </fieldset>
      <p class="muted">{what_they_can_do(@role)}</p>
      <footer>
        <button type="button" on.click={on.close()}>"Cancel"</button>
        <button class="primary">"Invite"</button>
      </footer>
    </form>
  </Dialog>
}

pub table what_they_can_do(role: Role) -> Str {
  :contact => "They'll see their own factory's findings, and can describe its fixes."
  :auditor => "They'll see every factory, and can record visits and review fixes."
  :admin   => "An admin can also give roles, withdraw an answered visit, and demote or disable any other admin, including you."
}

pub view MoveDialog(person: Person, listed: List<FactoryName>, on.close) {
  var draft = Draft.of(person.factory_id)

  <Dialog aria-label="Choose their factory" on.close={on.close()}>
    <h2>"Where does {person.name} work?"</h2>
    <form
      edits={edit @draft}
      key={person.id}
      on.submit={
        await Server.people.set_factory(person.id, form)
        on.close()
      }
    >
      <label>
        "Their factory"
        <select value={edit @draft}>
          <option value="">"No factory"</option>
          <FactoryOptions listed={listed}/>
        </select>
      </label>
      <p class="muted">"They'll see that factory's findings, and no other's."</p>
      <footer>
        <button type="button" on.click={on.close()}>"Cancel"</button>
        <button class="primary">"Save"</button>
      </footer>
    </form>
  </Dialog>
}

view FactoryOptions(listed: List<FactoryName>) {
  for factory in listed.sorted_by(it => it.name) {
    <option value={factory.id}>"{factory.name} ({factory.place})"</option>
  }
}
