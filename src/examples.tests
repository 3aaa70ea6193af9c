// Two visits of one auditor's work, for the tests of what the screens show. The figures that
// those expect were worked out by hand from the comments here.
import server/scenarios { TestClient, move_clock }
import ../share/ratings { Severity }
import ../share/topics { Topic }
import ./findings { decide_on, fix }
import ./people { contact_at, invited }
import ./records { Details }
import ./visits { record_visit }
import ./factories

with scenarios

pub data Example { ines: TestClient, rui: TestClient, mill: Text }

// Today is 2027-03-21 when this returns.
pub fn example() -> Example {
  ines = invited("Ines Duarte", :auditor).0
  mill = add(ines, "Douro Mills", "Porto, Portugal")
  rui = contact_at(mill, "Rui Matos")

  // Visit 1: fire 3, chemicals 1, hours 1 and records 1. All but hours are then fixed.
  found = [(Topic.fire, Severity.major), (:chemicals, :minor), (:hours, :minor), (:records, :minor)]
  record_visit(
    ines,
    mill,
    "2026-06-15",
    found,
    note: "Bales of yarn are stacked in front of the east exit.",
  )
  for topic in [Topic.fire, :chemicals, :records] {
    fix(rui, mill, 1, topic, text: "We moved the bales, and painted a keep-clear zone.")
    decide_on(ines, mill, 1, topic, :accepted, note: "The photo shows it clear.")
  }

  // Visit 2: fire is back for 6 and chemicals for 3, machines is new for 3, and hours is still open
  // for 1. That's 13 points, or 8 without the repeats.
  move_clock(480h)
  again = [(Topic.fire, Severity.major), (:chemicals, :minor), (:machines, :major)]
  record_visit(ines, mill, "2027-03-15", again, note: "Pallets now fill the keep-clear zone.")
  fix(rui, mill, 2, :fire, text: "A steel barrier now keeps pallets out.")
  fix(rui, mill, 2, :machines, text: "A guard is on order.")
  decide_on(ines, mill, 2, :machines, :returned, note: "Tell me when it's fitted.")
  Example { ines, rui, mill }
}

fn add(auditor: TestClient, name: Str, place: Str) -> Text {
  auditor.send(Server.factories.add(Details { name, place }))
}
