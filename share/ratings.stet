// How much a finding counts.

// What an auditor may choose.
pub type Severity = minor | major

// What a finding counts as. Only a repeat is ever critical.
pub table Rating | title: Str | points: Size {
  minor          | "Minor"    | 1
  major          | "Major"    | 3
  critical       | "Critical" | 6
}

pub table rating(severity: Severity, is_repeat: Bool) -> Rating {
  :minor | false => :minor
  :minor | true  => :major
  :major | false => :major
  :major | true  => :critical
}

// A repeat always costs more, and a first finding is rated just as the auditor chose.
claim every severity: Severity {
  rating(severity, true).points > rating(severity, false).points
}

claim every severity: Severity { rating(severity, false).name == severity.name }

pub fn worse_of(a: Severity, b: Severity) -> Severity {
  claim (result == :major) == (a == :major or b == :major)

  if a is :major { a } else { b }
}
