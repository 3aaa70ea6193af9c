// Whether a finding's fix counts as made at a visit. If it does, the finding doesn't count there,
// and a problem on its topic can be a repeat. If it doesn't, the finding is still open.
//
// A visit may be written up days later, so this goes by the visit's own day:
// 1. Only an accepted fix ever counts.
// 2. It counts if it was accepted by that day. It also counts if it was sent before that day, since
//    a problem that's seen after the factory said that it had gone has come back, however long the
//    auditor took to accept that.
// 3. A correction mustn't take in a fix that came after its visit. So it keeps the finding open
//    through a certain day, which `Finding.open_through` in src/history.stet works out.
// 4. Once a visit has counted a fix as made, that's settled, and no later visit reopens the
//    finding.
import time { Date }

pub data AcceptedFix { sent_on: Date, accepted_on: Date }

pub fn AcceptedFix.is_made_by(self, day: Date) -> Bool { @accepted_on <= day or @sent_on < day }

// How an earlier finding's fix stands, for the visit that's being scored. It's unsettled if the
// last visit counted the finding. `open_through` is none for a new visit.
pub type FixState =
  | unsettled(accepted: AcceptedFix?, open_through: Date?)
  | settled(accepted: AcceptedFix)

pub fn FixState.accepted(self) -> AcceptedFix? {
  match self {
    :unsettled(accepted, _) => accepted
    :settled(accepted) => accepted
  }
}

pub fn FixState.leaves_open_on(self, day: Date) -> Bool {
  :unsettled(accepted, open_through) = self else return false
  fix = accepted else return true
  not fix.is_made_by(day) or (open_through is some(last) and day <= last)
}
