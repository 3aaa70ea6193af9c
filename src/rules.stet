// The rules that every change has to follow, in the groups that `State.rules` calls. Each is
// checked as the change is saved, and state.tests breaks each on purpose.
//
// `stet prove` also shows that no mutation breaks one that has a `proved require`. Where that says
// `if before.is_sound()`, it's for a store that has kept these rules since it was new
// (soundness.stet). Only a test skips the proof.
part of state

fn is_by_auditor(tx: saved_state.Tx) -> Bool { tx.role >= Role.auditor.rank() }

inline fn guard_people_and_factories(before: State, after: State, edit tx: saved_state.Tx) {
  State { names, factories, contacts, .. } = after
  is_auditor = is_by_auditor(tx)

  only_own_name = names.all_changes(before.names, (user_id, _, _) => user_id == tx.user_id)
  tx.guard_rule("only an auditor sets someone else's name", only_own_name or is_auditor)

  auditors_keep_factories = factories.all_changes(before.factories, (id, _, factory) => {
    is_auditor and factory?.owner == id
  })

  kept_factories = tx.keeps_rule(
    "only an auditor adds or edits a factory, and nobody removes one",
    auditors_keep_factories,
  )
  proved require kept_factories

  auditors_link_contacts = contacts.all_changes(before.contacts, (_, _, _) => is_auditor)
  kept_contacts =
    tx.keeps_rule("only an auditor says who belongs to a factory", auditors_link_contacts)
  proved require kept_contacts
}

inline fn guard_visits(before: State, after: State, edit tx: saved_state.Tx) {
  State { visits, fixes, .. } = after
  is_auditor = is_by_auditor(tx)

  auditors_record_visits = visits.all_changes(before.visits, (key, _, visit) => {
    is_auditor and (visit is none or visit?.owner == key.0)
  })

  kept_visits = tx.keeps_rule("only an auditor records a visit", auditors_record_visits)
  proved require kept_visits

  are_in_order = all_saved_visits(before, after, (key, visit) => before.is_in_order(key, visit))
  tx.guard_rule("visits are in the order of their days", are_in_order)

  have_happened =
    all_saved_visits(before, after, (key, visit) => before.has_happened(key, visit, tx.now))
  tx.guard_rule("no visit is in the future", have_happened)

  can_be_corrected = visits.all_changes(before.visits, (key, old_visit, _) => {
    old_visit is none or not (visits.has((key.0, Size(key.1 + 1))) or fixes.count_under(key) > 0)
  })

  tx.guard_rule("only the latest visit changes, and never under its fixes", can_be_corrected)

  if not tx.skips_proof {
    proved require if before.is_sound() { are_in_order }
    proved require if before.is_sound() { have_happened }
    proved require if before.is_sound() { can_be_corrected }
  }
}

inline fn guard_scores(before: State, after: State, edit tx: saved_state.Tx) {
  fair_repeats =
    all_saved_visits(before, after, (key, visit) => before.has_fair_repeats(key, visit))
  tx.guard_rule("a finding is only a repeat of one that had an accepted fix", fair_repeats)

  due_repeats =
    all_saved_visits(before, after, (key, visit) => before.marks_due_repeats(key, visit))
  tx.guard_rule("a new finding is a repeat just when its topic was fixed lately", due_repeats)

  as_entered =
    all_saved_visits(before, after, (key, visit) => before.is_rated_as_entered(key, visit))
  tx.guard_rule("findings are rated as the auditor entered them, and never lowered", as_entered)

  counted_once =
    all_saved_visits(before, after, (key, visit) => before.counts_open_once(key, visit))
  tx.guard_rule("a finding that's still open counts exactly once", counted_once)

  if not tx.skips_proof {
    proved require if before.is_sound() { fair_repeats }
    proved require if before.is_sound() { due_repeats }
    proved require if before.is_sound() { as_entered }
    proved require if before.is_sound() { counted_once }
  }
}

inline fn guard_fixes(before: State, after: State, edit tx: saved_state.Tx) {
  State { fixes, reviews, .. } = after

  contacts_send_fixes = fixes.all_changes(before.fixes, (key, _, fix) => {
    if fix is none { return true }
    before.contacts.get(tx.user_id) == key.0
      and fix?.owner == key.0
      and opened(fix)?.author_id == tx.user_id
  })

  kept_senders =
    tx.keeps_rule("only a factory's own contacts describe its fixes", contacts_send_fixes)
  proved require kept_senders

  take_turns =
    fixes.all_changes(before.fixes, (key, _, fix) => fix is none or before.is_turn_of(key))
  tx.guard_rule("a fix answers a finding that's waiting for one", take_turns)

  fixes_are_final = fixes.all_changes(before.fixes, (key, old_fix, fix) => {
    old_fix is none
      or (fix is none and not reviews.has(key) and has_new_entry(before, after, key.0, key.1))
  })

  kept_fixes = tx.keeps_rule(
    "a fix never changes, and only goes with its decision, in a withdrawal that leaves an entry",
    fixes_are_final,
  )
  proved require kept_fixes

  if not tx.skips_proof {
    proved require if before.is_sound() { take_turns }
  }
}

inline fn guard_decisions(before: State, after: State, edit tx: saved_state.Tx) {
  State { fixes, reviews, .. } = after
  is_auditor = is_by_auditor(tx)

  outsiders_review = reviews.all_changes(before.reviews, (key, _, review) => {
    if review is none { return true }
    is_auditor
      and before.contacts.get(tx.user_id) != key.0
      and review?.owner == key.0
      and opened(before.fixes.get(key)) is some(fix)
      and fix.author_id != tx.user_id
  })

  kept_reviewers = tx.keeps_rule("no factory closes its own finding", outsiders_review)
  proved require kept_reviewers

  reviews_are_final = reviews.all_changes(before.reviews, (key, old_review, review) => {
    old_review is none
      or (review is none and not fixes.has(key) and has_new_entry(before, after, key.0, key.1))
  })

  kept_reviews =
    tx.keeps_rule("a decision never changes, and only goes with its fix", reviews_are_final)
  proved require kept_reviews
}

inline fn guard_withdrawals(before: State, after: State, edit tx: saved_state.Tx) {
  State { withdrawals, .. } = after

  admins_add_entries = withdrawals.all_changes(before.withdrawals, (key, old_row, row) => {
    old_row is none
      and tx.role >= Role.admin.rank()
      and row?.owner == key.0
      and opened(row) is some(entry)
      and entry.admin_id == tx.user_id
      and is_true_entry(before, after, key.0, entry, tx.now)
  })

  kept_entries = tx.keeps_rule(
    "an entry tells truly of an admin's withdrawal, and is never changed or removed",
    admins_add_entries,
  )
  proved require kept_entries
}

inline fn guard_extensions_and_reminders(before: State, after: State, edit tx: saved_state.Tx) {
  State { visits, extensions, reminders, .. } = after
  is_auditor = is_by_auditor(tx)

  auditors_extend = extensions.all_changes(before.extensions, (key, old_row, row) => {
    if row is none {
      return is_auditor and not after.has_finding(key.0, key.1, key.2)
    }

    old_row is none and is_auditor and row?.owner == key.0 and opened(row)?.auditor_id == tx.user_id
  })

  kept_extensions = tx.keeps_rule(
    "only an auditor extends a deadline, and that stands for as long as its finding does",
    auditors_extend,
  )
  proved require kept_extensions

  reminders_stay = reminders.all_changes(before.reminders, (key, old_row, row) => {
    if row is none { return not after.has_finding(key.0, key.1, key.2) }
    row?.owner == key.0 and (opened(old_row) else []).all(it => (opened(row) else []).has(it))
  })

  tx.guard_rule("a reminder is only forgotten with its finding", reminders_stay)

  nothing_is_left = visits.all_changes(before.visits, (key, _, _) => after.has_no_leftovers(key))
  tx.guard_rule("a finding that's removed leaves nothing for the next to inherit", nothing_is_left)
}
