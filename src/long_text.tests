// Every box that takes a long text, at its limit and just past it.
import test_tabs { BrowserTab, css }
import server/scenarios { TestClient }
import ./factories
import ./findings
import ./helpers { fix, mill_with_finding }
import ./main { play }
import ./reports

with scenarios

table Place   | label: Str                  | button: Str {
  finding     | "Fire safety: what you saw" | "Save the visit"
  summary     | "Summary (optional)"        | "Save the visit"
  correction  | "Fire safety: what you saw" | "Save the correction"
  fix         | "Describe your fix"         | "Send to the auditor"
  return_note | "Your note to the factory"  | "Return fix"
  accept_note | "Your note to the factory"  | "Accept fix"
  extension   | "Your reason"               | "Extend it"
  withdrawal  | "Your reason"               | "Withdraw it"
}

fn open_form(place: Place, auditor: TestClient, ann: TestClient, mill: Str) -> BrowserTab {
  if place is :return_note | :accept_note | :withdrawal { fix(ann, mill, 1, :fire) }
  path = match place {
    :finding | :summary => "new-visit"
    :correction => "visits/1/correct"
    :withdrawal => "visits/1"
    :fix | :return_note | :accept_note | :extension => "findings/1/fire"
  }

  tab = (if place is :fix { ann } else { auditor }).open_tab("/factories/{mill}/{path}")
  if place is :finding { tab.click("Fire safety: Minor") }
  if place is :withdrawal { tab.click("Withdraw") }
  if place is :extension {
    tab.click("Extend the deadline")
    tab.type("New deadline", "2027-06-01")
  }

  tab
}

// All that has been written about the mill.
fn saved_texts(auditor: TestClient, mill: Str) -> List<Text> {
  page = auditor.send(Server.factories.one(mill))
  latest = page.visits.last() else return page.withdrawals.map(entry => entry.reason)
  events = auditor.send(Server.findings.one(mill, 1, :fire)).events
  events.map(event => event.text) + [auditor.send(Server.reports.one(mill, latest.number)).summary]
}

test "a text is either saved whole, or refused and left whole in its box" with test_tabs {
  place = each(Place.all)

  // A browser counts an emoji as two characters, and the limit counts it as one.
  (text, fits) = each(("x".repeat(2_001), false), ("🔥".repeat(2_000), true))
  play(() => {
    (auditor, ann, mill) = mill_with_finding()
    tab = open_form(place, auditor, ann, mill)
    before = saved_texts(auditor, mill)
    tab.type(place.label, "")
    tab.paste(place.label, text)
    tab.click(place.button)
    if tab.is_visible("Accept this fix?") { tab.click("Accept") }
    if fits {
      expect saved_texts(auditor, mill).has(text)
    } else {
      expect saved_texts(auditor, mill) == before
      expect tab.has_text(css("form"), "2,000 characters") and tab.value(place.label) == text
    }
  })
}
