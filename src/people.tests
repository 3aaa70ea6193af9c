import test_tabs { css }
import server/scenarios { TestClient, anonymous, checkpoint, wait }
import ./factories
import ./helpers { add_factory, code_in_link, id_of, invited, moving, signed_in }
import ./main { play }
import ./people
import ./reset
import ./roles { Role }

test "an admin invites an auditor, demotes them, and disables them" with scenarios, test_tabs {
  play(() => {
    (office, since) = (signed_in("admin").open_tab("/account"), checkpoint())
    office.click("People")
    office.click("Invite someone")
    office.type("Their name", "ann")
    office.type("Their email", "ann@example.com")
    office.type("Their role", "auditor")
    office.click("Invite")
    anonymous().send(Server.reset.set_password(code_in_link("ann", since), "a-password"))

    ann = signed_in("ann")
    expect ann.send(Server.people.list()).size == 2
    office.click("Change ann@example.com")
    office.click("Make factory contact")
    office.click("Change their role")
    expect ann.send(Server.people.list()) fails e and e.kind is :forbidden
    office.click("Change ann@example.com")
    office.click("Disable")
    expect ann.send(Server.people.list()) fails e and e.kind is :signed_out
  })
}

test "an auditor can't give a role, or change their equals or an admin" with scenarios {
  play(() => {
    ((ann, _), _) = (invited("ann", :auditor), invited("bo", :auditor))
    inviting = Server.people.invite("cy", "cy@example.com", :auditor)
    expect ann.send(inviting) fails e and e.kind is :forbidden
    for person in ann.send(Server.people.list()) {
      expect ann.send(Server.people.set_disabled(person.id, true)) fails e and e.kind is :forbidden
    }
  })
}

test "an admin can disable another, even the first, but not themselves" with scenarios {
  play(() => {
    ((ann, ann_id), first) = (invited("ann", :admin), signed_in("admin"))
    ann.send(Server.people.set_disabled(id_of(ann, "admin"), true))
    expect first.send(Server.people.list()) fails e and e.kind is :signed_out
    expect ann.send(Server.people.set_disabled(ann_id, true)) fails e and e.kind is :forbidden
  })
}

fn factories_seen_by(person: TestClient) -> List<Text> {
  person.send(Server.factories.list()).map(factory => factory.name)
}

test "a contact sees only the factory that an auditor has put them in" with scenarios {
  play(() => {
    admin = signed_in("admin")
    (mill, forge) = (add_factory(admin, "Mill"), add_factory(admin, "Forge"))
    (ann, ann_id) = invited("ann", factory_id: mill)
    expect factories_seen_by(ann) == ["Mill"] and factories_seen_by(admin) == ["Mill", "Forge"]
    expect ann.send(moving(ann_id, mill, forge)) fails e and e.kind is :forbidden

    expect admin.send(moving(ann_id, mill, "no-such-id")) fails e and e.kind is :not_found

    _ = admin.send(moving(ann_id, mill, forge))
    expect admin.send(moving(ann_id, mill, none)) fails e and e.code == "changed_elsewhere"
    expect factories_seen_by(ann) == ["Forge"]
    _ = admin.send(moving(ann_id, forge, none))
    expect factories_seen_by(ann).is_empty()
  })
}

test "a contact who becomes an auditor leaves their factory, and can't rejoin it" with scenarios {
  play(() => {
    admin = signed_in("admin")
    mill = add_factory(admin, "Mill")
    (ann, ann_id) = invited("ann", factory_id: mill)
    admin.send(Server.people.set_role(ann_id, :auditor))
    expect ann.send(moving(ann_id, none, mill)) fails e
      and e.message == "An auditor can't belong to a factory."

    admin.send(Server.people.set_role(ann_id, :contact))
    expect factories_seen_by(ann).is_empty()
  })
}

test "an auditor invites a factory's contact, and later moves them" with scenarios, test_tabs {
  play(() => {
    (ines, _) = invited("ines", :auditor)
    (mill, forge) = (add_factory(ines, "Mill"), add_factory(ines, "Forge"))
    (tab, since) = (ines.open_tab("/factories/{mill}"), checkpoint())
    expect tab.has_text(css("main"), "until you invite a contact")
    tab.click("Invite a contact")
    tab.type("Their name", "Ann")
    tab.type("Their email", "ann@example.com")
    tab.click("Invite")
    expect tab.is_visible("Porto, Portugal · Ann")
    anonymous().send(Server.reset.set_password(code_in_link("ann", since), "a-password"))
    ann = signed_in("ann")
    expect ann.send(Server.factories.one(mill)).details.name == "Mill"

    tab.click("People")
    expect tab.texts(css("tbody td:nth-child(4)")) == ["", "Mill", ""]
    tab.click("Change ann@example.com")
    expect not tab.is_visible("Make auditor")
    tab.click("Choose their factory")
    expect tab.value("Their factory") == mill
    tab.type("Their factory", forge)
    tab.click("Save")
    expect tab.texts(css("tbody td:nth-child(4)")) == ["", "Forge", ""]
    expect ann.send(Server.factories.one(mill)) fails e and e.kind is :not_found
  })
}

test "a contact who's invited from the list of people is given a factory"
    with scenarios, test_tabs {
  play(() => {
    admin = signed_in("admin")
    mill = add_factory(admin, "Mill")
    tab = admin.open_tab("/people")
    tab.click("Invite someone")
    tab.type("Their name", "Ann")
    tab.type("Their email", "ann@example.com")
    tab.type("Their factory", mill)
    tab.click("Invite")
    expect admin.send(Server.factories.contacts(mill)) == ["Ann"]

    since = checkpoint()
    tab.click("Change ann@example.com")
    tab.click("Send a new link")
    expect not code_in_link("ann", since).is_empty()

    tab.click("Change ann@example.com")
    tab.click("Withdraw the invitation")
    expect admin.send(Server.factories.contacts(mill)).is_empty()
  })
}

test "inviting an address to a second factory doesn't take it from the first" with scenarios {
  play(() => {
    admin = signed_in("admin")
    (mill, forge) = (add_factory(admin, "Mill"), add_factory(admin, "Forge"))
    admin.send(Server.people.invite("Ann", "ann@example.com", :contact, mill))
    expect admin.send(Server.people.invite("Ann", "ANN@example.com", :contact, forge)) fails e
      and e.message.contains("already been invited")
    expect admin.send(Server.factories.contacts(mill)) == ["Ann"]
  })
}

test "a new link from a screen that's behind doesn't give back a role" with scenarios, test_tabs {
  play(() => {
    admin = signed_in("admin")
    admin.send(Server.people.invite("Ann", "ann@example.com", :auditor))
    tab = admin.open_tab("/people")
    tab.click("Change ann@example.com")
    tab.set_network(:offline)
    admin.send(Server.people.set_role(id_of(admin, "ann"), :contact))
    tab.click("Send a new link")
    tab.set_network(:ok)
    wait(1m)
    expect admin.send(Server.people.list()).map(person => person.role) == [:admin, :contact]
  })
}

test "a new link goes only to someone who's still invited, and whom its sender may change"
    with scenarios {
  play(() => {
    (admin, (ines, _), (_, bo_id)) = (signed_in("admin"), invited("ines", :auditor), invited("bo"))
    admin.send(Server.people.invite("Ann", "ann@example.com", :admin))
    expect ines.send(Server.people.send_new_link(id_of(admin, "ann"))) fails e
      and e.kind is :forbidden
    expect ines.send(Server.people.send_new_link(bo_id)) fails e and e.code == "taken"
  })
}

// ## Only giving a role, or choosing a factory, changes what someone may see

fn access_of_everyone(admin: TestClient) -> List<(Text, Role, Text?)> {
  admin.send(Server.people.list()).map(person => (person.email, person.role, person.factory_id))
}

test "an address can be invited again just when that would change nothing" with scenarios {
  (first, second) = (each(0..5), each(0..5))
  play(() => {
    admin = signed_in("admin")
    (mill, forge) = (add_factory(admin, "Mill"), add_factory(admin, "Forge"))
    places: List<(Role, Text?)> = [
      (:contact, mill),
      (:contact, forge),
      (:contact, none),
      (:auditor, none),
      (:admin, none),
    ]
    invitations =
      places.map(((role, at)) => Server.people.invite("Ann", "ann@example.com", role, at))
    admin.send(invitations[first])
    before = access_of_everyone(admin)
    expect (admin.post_call(invitations[second]).status() == 200) == (first == second)
    expect access_of_everyone(admin) == before
  })
}

type Meanwhile = moved | unlinked | promoted | disabled | withdrawn

test "a new link undoes nothing that was done since its screen was drawn"
    with scenarios, test_tabs {
  meanwhile = each(Meanwhile.all)
  play(() => {
    admin = signed_in("admin")
    (mill, forge) = (add_factory(admin, "Mill"), add_factory(admin, "Forge"))
    admin.send(Server.people.invite("Ann", "ann@example.com", :contact, mill))
    (tab, id) = (admin.open_tab("/people"), id_of(admin, "ann"))
    tab.click("Change ann@example.com")
    tab.set_network(:offline)
    match meanwhile {
      :moved => _ = admin.send(moving(id, mill, forge))
      :unlinked => _ = admin.send(moving(id, mill, none))
      :promoted => admin.send(Server.people.set_role(id, :auditor))
      :disabled => admin.send(Server.people.set_disabled(id, true))
      :withdrawn => admin.send(Server.people.withdraw(id))
    }

    before = admin.send(Server.people.list())
    tab.click("Send a new link")
    tab.set_network(:ok)
    wait(1m)
    expect admin.send(Server.people.list()) == before
  })
}
