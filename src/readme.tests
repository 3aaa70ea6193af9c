// README.md's example, a step to each paragraph. Today is March 1.
import test_tabs { BrowserTab, css, open_tab }
import server/scenarios { checkpoint }
import ./helpers { code_in_link, sign_in_by_form }
import ./main { play }

fn save_major_fire(tab: BrowserTab, note: Str) {
  tab.click("Fire safety: Major")
  tab.type("Fire safety: what you saw", note)
  tab.click("Save the visit")
}

test "README.md's example ends in a repeat, with the points and waits that it gives"
    with scenarios, test_tabs {
  play(() => {
    (office, since) = (open_tab("/"), checkpoint())
    sign_in_by_form(office, "admin", "a-password")

    office.click("Add a factory")
    office.type("Name", "Kiln")
    office.type("Town and country", "Porto, Portugal")
    office.click("Add")

    office.click("Invite a contact")
    office.type("Their name", "Ann")
    office.type("Their email", "ann@example.com")
    office.click("Invite")
    code = code_in_link("ann", since)

    office.click("Record a visit")
    office.type("Day of the visit", "2027-02-28")
    save_major_fire(office, "The east exit is blocked.")
    expect office.is_visible("3 points at 2 weeks each: 52 − 6 = 46 weeks after the visit.")

    factory = open_tab("/reset#{code}", browser: "private")
    factory.type("Password", "another-password")
    factory.click("Set password")
    factory.click("Sign in with it")
    sign_in_by_form(factory, "ann", "another-password")
    factory.click("Open Fire safety")
    factory.type("Describe your fix", "We cleared the exit.")
    factory.click("Send to the auditor")

    office.click("Factories")
    office.click("Fire safety at Kiln")
    office.click("Accept fix")
    office.click("Accept")

    office.click("Kiln")
    office.click("Record a visit")
    save_major_fire(office, "The exit is blocked again.")
    expect office.texts(css(".breakdown .badge")) == ["Critical repeat"]
    expect office.is_visible("6 points at 2 weeks each: 52 − 12 = 40 weeks after the visit.")
  })
}
