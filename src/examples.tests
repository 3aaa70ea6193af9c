// Two visits of one auditor's work, for the tests of what the screens show. The figures that
// those expect were worked out by hand from the comments here.
import server/scenarios { TestClient, move_clock }
import ../share/checklist { Check, Checklist }
import ../share/schedule { day }
import ../share/topics { Topic }
import ./factories
import ./helpers { contact_at, decide_on, fix, invited, record_visit, recording }
import ./records { Details }

with scenarios

pub data Example { ines: TestClient, rui: TestClient, mill: Text }

// Today is 2027-03-21 when this returns.
pub fn example() -> Example {
  ines = invited("Ines Duarte", :auditor).0
  mill = add(ines, "Douro Mills", "Porto, Portugal")
  rui = contact_at(mill, "Rui Matos")

  first_visit(ines, rui, mill)
  move_clock(480h)
  second_visit(ines, rui, mill)
  Example { ines, rui, mill }
}

// Four more factories, for the schedule:
// - Izmir has 6 points from May 25, which give March 1. But its major findings have been overdue
//   since June 25, so it was due 8 weeks after that, on August 20.
// - Gdansk has 1 point from April 20, which gives April 5. But its minor finding has been overdue
//   since July 20, so it was due 26 weeks after that, on January 18. Its late fix is waiting.
// - Leon was clean on January 11, so it's due on 2028-01-10.
// - Pune has had no visit.
pub fn add_other_factories(ines: TestClient) {
  izmir = add(ines, "Aegean Denim", "Izmir, Türkiye")
  record_visit(ines, izmir, "2026-05-25", [(:wages, :major), (:waste, :major)])
  gdansk = add(ines, "Baltic Forge", "Gdańsk, Poland")
  record_visit(ines, gdansk, "2026-04-20", [(:protection, :minor)])
  fix(
    contact_at(gdansk, "Ola Nowak"),
    gdansk,
    1,
    :protection,
    text: "Every welder has a new visor.",
  )
  record_visit(ines, add(ines, "Calzado Bajío", "León, Mexico"), "2027-01-11", [])
  _ = add(ines, "Deccan Castings", "Pune, India")
}

fn add(auditor: TestClient, name: Str, place: Str) -> Text {
  auditor.send(Server.factories.add(Details { name, place }))
}

// Fire is 3 points, and chemicals, hours and records are 1 each. All but hours are then fixed.
fn first_visit(ines: TestClient, rui: TestClient, mill: Str) {
  checks: List<Check> = [
    Check {
      topic: :fire,
      severity: :major,
      note: "Bales of yarn block the dye house's east exit.",
    },
    Check { topic: :chemicals, severity: :minor, note: "Two drums of bleach have no labels." },
    Check { topic: :hours, severity: :minor, note: "Packers worked nine days in a row in May." },
    Check { topic: :records, severity: :minor, note: "The boiler's certificate has expired." },
  ]

  _ = ines.send(recording(ines, mill, Checklist { day: day("2026-06-15"), checks }))
  fix(rui, mill, 1, :fire, text: "We moved the bales, and painted a keep-clear zone.")
  fix(rui, mill, 1, :chemicals, text: "Every drum has been labeled.")
  fix(rui, mill, 1, :records, text: "The boiler has been inspected again.")
  for topic in [Topic.fire, :chemicals, :records] { decide_on(ines, mill, 1, topic, :accepted) }
}

// Fire is back for 6 points and chemicals for 3, machines is new for 3, and hours is still open for
// 1. That's 13 points, or 8 without the repeats. Hours is overdue, and calls for the points' day.
fn second_visit(ines: TestClient, rui: TestClient, mill: Str) {
  checks: List<Check> = [
    Check {
      topic: :fire,
      severity: :major,
      note: "Pallets now fill the east exit's keep-clear zone.",
    },
    Check {
      topic: :chemicals,
      severity: :minor,
      note: "Solvent is kept in unmarked water bottles.",
    },
    Check {
      topic: :machines,
      severity: :major,
      note: "Carding machine 4 runs with no belt guard.",
    },
  ]

  summary = "A busy week, with stock left wherever it fits."
  _ = ines.send(recording(ines, mill, Checklist { day: day("2027-03-15"), summary, checks }))
  fix(rui, mill, 2, :fire, text: "A steel barrier now keeps pallets out, and each shift checks it.")
  fix(rui, mill, 2, :machines, text: "A guard is on order.")
  decide_on(ines, mill, 2, :machines, :returned, note: "Tell me when it's fitted.")
}
