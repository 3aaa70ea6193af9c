import test_tabs { css }
import server/scenarios { TestClient }
import ./account { joined, signed_in }
import ./main { play }

with scenarios

// Adds a factory in UTC, and returns its id.
pub fn add_factory(auditor: TestClient, name: Str) -> Text {
  auditor.send(Server.factories.add(Details { name, place: "Porto, Portugal" }))
}

test "an auditor's factories are listed" with test_tabs {
  play(() => {
    auditor = signed_in("admin")
    _ = add_factory(auditor, "Douro Mills")
    expect auditor.open_tab("/").texts(css("li")) == ["Douro Mills"]
  })
}

test "only an auditor adds a factory, and its time zone has to exist" {
  play(() => {
    expect add_factory(joined("ann"), "Douro Mills") fails e and e.kind is :forbidden
    nowhere = Details { name: "Douro Mills", place: "Porto", time_zone: "Europe/Porto" }
    expect signed_in("admin").send(Server.factories.add(nowhere)) fails e
      and e.message == "Choose a time zone from the list."
  })
}
