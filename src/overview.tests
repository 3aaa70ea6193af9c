import test_tabs { BrowserTab, css }
import server/scenarios
import ./examples { Example, add_other_factories, example }
import ./helpers { add_factory, decide_on, fix, joined, record_visit, retire }
import ./main { play }

with scenarios, test_tabs

fn column(tab: BrowserTab, number: Int) -> List<Text> {
  tab.texts(css("tbody td:nth-child({number})"))
}

test "the schedule has the soonest audit first, with each factory's figures" {
  play(() => {
    Example { ines, .. } = example()
    add_other_factories(ines)
    tab = ines.open_tab("/")
    expect tab.texts(css("tbody a"))
      == ["Aegean Denim", "Baltic Forge", "Douro Mills", "Calzado Bajío", "Deccan Castings"]
    expect column(tab, 3) == [
      "Aug 20, 2026 213 days overdue",
      "Jan 18, 2027 62 days overdue",
      "Sep 13, 2027 In 25 weeks",
      "Jan 10, 2028 In 42 weeks",
      "Needs a first visit",
    ]
    expect column(tab, 4) == ["May 25, 2026", "Apr 20, 2026", "Mar 15, 2027", "Jan 11, 2027", ""]
    expect column(tab, 5) == ["6", "1", "13", "0", ""]
    expect column(tab, 6) == ["0", "0", "2", "0", "0"]
    expect column(tab, 7) == ["2", "1", "4", "0", "0"]
    expect tab.texts(css(".stats dd")) == ["2", "0", "2", "1"]
  })
}

test "accepting a fix takes it off the list, and leaves the points' day where it was" {
  play(() => {
    Example { ines, mill, .. } = example()
    add_other_factories(ines)
    tab = ines.open_tab("/")
    expect tab.texts(css(".waiting a"))
      == ["Fire safety at Douro Mills", "Protective equipment at Baltic Forge"]

    decide_on(ines, mill, 2, :fire, :accepted)
    tab.reload()
    expect tab.texts(css(".waiting a")) == ["Protective equipment at Baltic Forge"]
    expect column(tab, 3)[2] == "Sep 13, 2027 In 25 weeks" and column(tab, 7)[2] == "3"
  })
}

test "a contact's first screen is their own factory, with none of an auditor's buttons" {
  play(() => {
    Example { ines, rui, .. } = example()
    add_other_factories(ines)
    tab = rui.open_tab("/")
    expect tab.texts(css("h1")) == ["Douro Mills"] and not tab.screen().contains("Baltic")
    expect not tab.is_visible("Record a visit") and not tab.is_visible("People")
    expect joined("bo").open_tab("/").has_text(css("main"), "You don't belong to a factory")
  })
}

test "the totals count today and the thirtieth day as due, and leave out a retired factory" {
  play(() => {
    Example { ines, mill, .. } = example()

    // After clean visits, these were due yesterday, and are due today, and in 30 and 31 days.
    for visited in ["2026-03-21", "2026-03-22", "2026-04-21", "2026-04-22"] {
      record_visit(ines, add_factory(ines, visited), visited, [])
    }

    retire(ines, mill)
    expect ines.open_tab("/").texts(css(".stats dd")) == ["1", "2", "1", "0"]
  })
}

test "the fix that has waited longest is listed first" {
  play(() => {
    Example { ines, rui, mill } = example()
    fix(rui, mill, 1, :hours)
    expect ines.open_tab("/").texts(css(".waiting a"))
      == ["Fire safety at Douro Mills", "Working hours at Douro Mills"]
  })
}
