// The fixed list that every visit goes through. Saved findings refer to a topic by its name, so a
// title can be reworded, but a name has to stay.
pub table Topic | title: Str             | covers: Str {
  fire          | "Fire safety"          | "Exits, alarms, extinguishers and drills"
  building      | "Building and wiring"  | "Structure, panels, cables and boilers"
  machines      | "Machine guarding"     | "Guards, emergency stops and lockout"
  chemicals     | "Chemicals"            | "Storage, labels, data sheets and spills"
  protection    | "Protective equipment" | "Supply, fit, use and training"
  welfare       | "Health and welfare"   | "First aid, water, toilets, heat and air"
  hours         | "Working hours"        | "Overtime, breaks and rest days"
  wages         | "Wages"                | "Minimum pay, deductions and payslips"
  hiring        | "Fair hiring"          | "Age checks, contracts and recruitment fees"
  voice         | "Worker voice"         | "Grievances, committees and fair treatment"
  waste         | "Waste and water"      | "Effluent, emissions and disposal"
  records       | "Permits and records"  | "Licenses, inspections and accident logs"
}
