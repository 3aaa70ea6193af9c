import test_tabs { BrowserTab, css }
import server/scenarios { TestClient, anonymous, as_user, move_clock, wait }
import ../share/ratings { Severity }
import ../share/schedule { day }
import ./account
import ./examples { Example, example }
import ./findings
import ./helpers {
  add_factory, auditor_and_mill, contact_at, correct_visit, decide_on, fix, invited, joined,
  mill_with_finding, moving, record_visit, retire, scored, set_time_zone, signed_in, whole_schedule,
}
import ./main { play }
import ./overview
import ./people

with scenarios

test "an auditor adds a factory, and later stops auditing it" with test_tabs {
  play(() => {
    auditor = signed_in("admin")
    tab = auditor.open_tab("/")
    tab.click("Add a factory")
    tab.type("Name", "Saigon Shoes")
    tab.type("Town and country", "Bien Hoa, Vietnam")
    tab.type("Time zone", "ho chi")
    tab.click("Asia/Ho Chi Minh")
    tab.click("Add")
    expect tab.texts(css("h1")) == ["Saigon Shoes"]

    id = auditor.send(Server.factories.list())[0].id
    record_visit(auditor, id, "2027-02-01", [])
    tab.click("Edit")
    tab.click("No longer audited")
    tab.click("Save")
    expect tab.has_text(css("main"), "no visit is due") and tab.count(css(".due")) == 0
    expect auditor.send(Server.factories.one(id)).details.time_zone == "Asia/Ho_Chi_Minh"
    tab.click("Factories")
    expect tab.has_text(css("tbody"), "No longer audited")
  })
}

test "only an auditor adds a factory, and its time zone has to exist" {
  play(() => {
    expect add_factory(joined("ann"), "Douro Mills") fails e and e.kind is :forbidden
    nowhere = Details { name: "Douro Mills", place: "Porto", time_zone: "Europe/Porto" }
    expect signed_in("admin").send(Server.factories.add(nowhere)) fails e
      and e.message == "Choose a time zone from the list."
  })
}

test "a factory's time zone can't be changed to one that doesn't exist" {
  play(() => {
    (auditor, mill) = auditor_and_mill()
    saved = auditor.send(Server.factories.one(mill)).details
    change = Edit.of(saved, Details { ..saved, time_zone: "Europe/Porto" })
    expect auditor.send(Server.factories.update(mill, change)) fails e
      and e.message == "Choose a time zone from the list."
  })
}

test "a factory that's no longer audited keeps its findings, and can still fix them" {
  play(() => {
    (auditor, ann, mill) = mill_with_finding()
    retire(auditor, mill)
    fix(ann, mill, 1, :fire)
    expect ann.send(Server.factories.one(mill)).open_findings.map(it => it.status) == [:in_review]
  })
}

fn is_warned(tab: BrowserTab) -> Bool {
  tab.screen().contains("Nobody at this factory can see its findings")
}

test "a factory's page drops a contact who's disabled, until they're enabled" with test_tabs {
  play(() => {
    (auditor, mill) = auditor_and_mill()
    record_visit(auditor, mill, "2027-02-01", [(:fire, :minor)])
    (ann_id, bo_id) = (invited("Ann", factory_id: mill).1, invited("Bo", factory_id: mill).1)
    tab = auditor.open_tab("/factories/{mill}")

    auditor.send(Server.people.set_disabled(ann_id, true))
    wait(5s)
    expect tab.texts(css("hgroup p")) == ["Porto, Portugal · Bo"] and not is_warned(tab)

    auditor.send(Server.people.set_disabled(bo_id, true))
    wait(5s)
    expect tab.texts(css("hgroup p")) == ["Porto, Portugal"] and is_warned(tab)
    expect auditor.send(Server.people.list()).count(person => person.factory_id == mill) == 2

    auditor.send(Server.people.set_disabled(ann_id, false))
    wait(5s)
    expect tab.texts(css("hgroup p")) == ["Porto, Portugal · Ann"] and not is_warned(tab)
    expect signed_in("ann").open_tab("/").texts(css(".finding a")) == ["Fire safety"]
  })
}

type Fate = stays | disabled | enabled_again | moved | promoted

fn befall(admin: TestClient, id: Str, mill: Str, fate: Fate) {
  if fate is :disabled | :enabled_again { admin.send(Server.people.set_disabled(id, true)) }
  match fate {
    :stays | :disabled => {}
    :enabled_again => admin.send(Server.people.set_disabled(id, false))
    :moved => _ = admin.send(moving(id, Text(mill), add_factory(admin, "Forge")))
    :promoted => admin.send(Server.people.set_role(id, :auditor))
  }
}

// Whether signing in takes them to this factory's page.
fn gets_in_at(factory_id: Str, name: Str) -> Bool {
  reply = anonymous().post_call(Server.account.sign_in("{name}@example.com", "a-password"))
  reply.status() == 200
    and as_user(name).with_login(reply).send(Server.overview.home()) is :factory(page)
    and page.id == factory_id
}

test "a factory's page names just those who can get in there, and warns if nobody can"
    with test_tabs {
  (fates, is_retired) = ([each(Fate.all), each(Fate.all)], each(false, true))
  play(() => {
    (admin, mill) = auditor_and_mill()
    names = ["ann", "bo"]
    for i, name in names {
      befall(admin, invited(name, factory_id: mill).1, mill, fates[i])
    }

    if is_retired { retire(admin, mill) }

    readers = names.filter(name => gets_in_at(mill, name))
    tab = admin.open_tab("/factories/{mill}")
    expect names.filter(name => tab.has_text(css("hgroup"), name)) == readers
    expect is_warned(tab) == (readers.is_empty() and not is_retired)
  })
}

test "the last report of a factory that's no longer audited sets no next visit" with test_tabs {
  play(() => {
    (auditor, ann, mill) = mill_with_finding()
    retire(auditor, mill)
    tab = ann.open_tab("/factories/{mill}/visits/1")
    expect tab.count(css(".due")) == 0 and tab.has_text(css("main"), "no visit is due")
  })
}

test "each screen gives the next audit's date just while the factory is audited" with test_tabs {
  is_retired = each(false, true)
  play(() => {
    (auditor, ann, mill) = mill_with_finding()
    if is_retired { retire(auditor, mill) }

    // Every visit here is in 2027, and every audit would be due in 2028.
    paths = ["", "/visits/1", "/visits/1/correct", "/new-visit"]
    addresses = paths.map(path => "/factories/{mill}{path}") + ["/"]
    with_date = addresses.filter(address => auditor.open_tab(address).screen().contains(", 2028"))
    expect with_date == if is_retired { [] } else { addresses }
    expect ann.open_tab("/").screen().contains(", 2028") == not is_retired
  })
}

test "every screen goes by the factory's own day, when it's a day ahead of UTC" {
  play(() => {
    auditor = signed_in("admin")
    details = Details { name: "Saigon Shoes", place: "Vietnam", time_zone: "Asia/Ho_Chi_Minh" }
    saigon = auditor.send(Server.factories.add(details))
    record_visit(auditor, saigon, "2027-02-01", [(:fire, :minor)])
    ann = contact_at(saigon, "ann")
    move_clock(9h)
    fix(ann, saigon, 1, :fire)
    decide_on(auditor, saigon, 1, :fire, :accepted)

    today = day("2027-03-02")
    page = ann.send(Server.factories.one(saigon))
    expect page.today == today and page.watched == [:fire]
    events = ann.send(Server.findings.one(saigon, 1, :fire)).events
    expect events.map(event => event.day) == [day("2027-02-01"), today, today]
    whole = whole_schedule(auditor)
    expect whole.rows[0].today == today

    record_visit(auditor, saigon, "2027-03-02", [])
    correct_visit(auditor, saigon, 2, found: [(:fire, :major)])
    expect scored(ann, saigon, 2) == ["fire critical, from visit 2"]
  })
}

test "the list of fixes to review dates each by its factory's clock" with test_tabs {
  play(() => {
    (auditor, ann, mill) = mill_with_finding()
    set_time_zone(auditor, mill, "Asia/Ho_Chi_Minh")
    move_clock(9h)
    fix(ann, mill, 1, :fire)
    expect auditor.open_tab("/").texts(css(".waiting small")) == ["Sent Mar 2, 2027"]
  })
}

test "a new time zone doesn't move a fix to after its acceptance" {
  play(() => {
    (auditor, ann, mill) = mill_with_finding()
    move_clock(9h)
    fix(ann, mill, 1, :fire)
    decide_on(auditor, mill, 1, :fire, :accepted)
    set_time_zone(auditor, mill, "Asia/Ho_Chi_Minh")
    expect ann.send(Server.findings.one(mill, 1, :fire)).events.map(event => event.what)
      == [:raised(:minor), :fix_sent(1, 0), :accepted]
  })
}

test "a factory is shown when its next audit is due, and why" with test_tabs {
  play(() => {
    Example { rui, mill, .. } = example()
    tab = rui.open_tab("/factories/{mill}")
    expect tab.texts(css(".due")) == ["September 13, 2027"] and tab.is_visible("In 25 weeks")
    expect tab.is_visible("13 points at 2 weeks each: 52 − 26 = 26 weeks after the visit.")
    expect tab.has_text(
      css(".repeats"),
      "the points' day forward by 10 weeks. Without them, the points would give Nov 22, 2027.",
    )
    expect tab.texts(css(".breakdown a"))
      == ["Fire safety", "Machine guarding", "Chemicals", "Working hours"]
    expect tab.texts(css(".breakdown .badge"))
      == ["Critical repeat", "Major", "Major repeat", "Minor"]
    expect tab.texts(css(".breakdown .points")) == ["6 points", "3 points", "3 points", "1 point"]
    expect tab.texts(css(".breakdown small")) == [
      "Raised from major: found at visit 1, fixed, and back again",
      "New at this visit",
      "Raised from minor: found at visit 1, fixed, and back again",
      "Still open from visit 1, and counted once",
    ]
  })
}

test "the year's bar gives each finding its share" with test_tabs {
  play(() => {
    Example { rui, mill, .. } = example()
    tab = rui.open_tab("/factories/{mill}")
    expect tab.attribute(css(".bar .left"), "style") == "width: 50%;"
    expect tab.attribute(css(".taken.critical.repeat"), "style") == "flex-grow: 6;"
    expect tab.count(css(".taken")) == 4 and tab.count(css(".taken.repeat")) == 2
    expect tab.texts(css(".year span"))
      == ["Visited Mar 15, 2027", "With no findings, Mar 13, 2028"]
  })
}

test "open findings are listed heaviest first, and fixed ones aren't" with test_tabs {
  play(() => {
    Example { rui, mill, .. } = example()
    tab = rui.open_tab("/factories/{mill}")
    expect tab.texts(css(".finding a"))
      == ["Fire safety", "Machine guarding", "Chemicals", "Working hours"]
    expect tab.texts(css(".finding .status"))
      == ["In review", "Fix returned", "Needs a fix", "Needs a fix"]
    expect tab.texts(css(".finding small")).last() == "Found Jun 15, 2026"
  })
}

test "a clean visit earns a year, and the worst one still leaves four weeks" with test_tabs {
  play(() => {
    (auditor, mill) = auditor_and_mill()
    tab = auditor.open_tab("/factories/{mill}")
    expect tab.has_text(css("main"), "There hasn't been a visit yet.")

    record_visit(auditor, mill, "2026-03-02", [])
    tab.reload()
    expect tab.texts(css(".due")) == ["March 1, 2027"] and tab.is_visible("Due today")
    expect tab.is_visible("Nothing is left to fix.")

    record_visit(auditor, mill, "2027-01-31", Topic.all.map(topic => (topic, Severity.major)))
    tab.reload()
    expect tab.texts(css(".due")) == ["February 28, 2027"] and tab.is_visible("1 day overdue")
    expect tab.has_text(
      css(".working"),
      "36 points would take 72 weeks off 52, but there are always",
    )
  })
}

fn grid_row(tab: BrowserTab, number: Int) -> List<Text> {
  tab.texts(css(".topic-grid tbody tr:nth-of-type({number}) td"))
}

test "the grid shows each topic at each visit, and what's at stake at the next" with test_tabs {
  play(() => {
    Example { ines, rui, mill } = example()
    tab = rui.open_tab("/")
    expect tab.count(css(".topic-grid tbody tr")) == 5
    expect rui.send(Server.factories.one(mill)).watched == [Topic.records]
    expect grid_row(tab, 1)
      == ["Fire safety", "Major", "Critical repeat", "Counts until it's fixed"]
    expect grid_row(tab, 2) == ["Machine guarding", "–", "Major", "Counts until it's fixed"]
    expect grid_row(tab, 4) == ["Working hours", "Minor", "Still open", "Counts until it's fixed"]
    expect grid_row(tab, 5) == ["Permits and records", "Minor", "–", "Fixed, but would be a repeat"]
    expect tab.texts(css(".visits span")) == ["4 findings", "13 points", "4 findings", "6 points"]

    // That's the second visit since the fix.
    record_visit(ines, mill, "2027-03-20", [])
    tab.reload()
    expect grid_row(tab, 5) == ["Permits and records", "Minor", "–", "–", "Clean slate"]
  })
}

test "the grid keeps to the last six visits, and the list has them all" with test_tabs {
  play(() => {
    (auditor, mill) = auditor_and_mill()
    for month in 1..=7 {
      record_visit(auditor, mill, "2026-0{month}-01", [(:wages, :minor)])
    }

    tab = auditor.open_tab("/factories/{mill}")
    expect tab.texts(css(".topic-grid th"))[1] == "Visit 2 · Feb 2026"
    expect grid_row(tab, 1).count(cell => cell == "Still open") == 6
    expect tab.count(css(".visits li")) == 7
  })
}

test "the guide gives the points that are really used" with test_tabs {
  play(() => {
    tab = joined("ann").open_tab("/")
    tab.click("How it works")
    expect tab.texts(css(".stats dd")) == ["1 point", "3 points", "6 points"]
    expect tab.has_text(css("main"), "earns 52 weeks. Each point takes off 2, down to 4 weeks.")
  })
}

test "a repeat is only blamed for the weeks that it really took off" with test_tabs {
  play(() => {
    Example { ines, mill, .. } = example()

    // Four more majors make 25 points. Without the repeats there would be 20, which is 12 weeks.
    majors = [Topic.wages, :hiring, :voice, :waste].map(topic => (topic, Severity.major))
    record_visit(ines, mill, "2027-03-21", majors)
    tab = ines.open_tab("/factories/{mill}")
    expect tab.texts(css(".due")) == ["April 18, 2027"]
    expect tab.has_text(
      css(".repeats"),
      "by 8 weeks. Without them, the points would give Jun 13, 2027.",
    )
  })
}
