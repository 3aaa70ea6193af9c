// Taking back a visit that should never have been recorded, as when it's under the wrong factory.
part of reports

export mutation withdraw(staff: Staff, edit db: State, edit tx: Tx, seen: Seen<Report>) {
  (user, factory_id, number) = (User.of_staff(staff), seen.value.factory_id, seen.value.number)
  _ = visit_if_latest_and_unanswered(db, access.viewer(db, user, factory_id), number)
  seen.check_unchanged(one(user, db, factory_id, number))
  remove_visit(edit db, edit tx, (factory_id, number))
}

// For a visit that has been answered. Its findings' fixes go too, and an entry says so. The
// store frees their photos.
export mutation withdraw_answered(
  staff: Staff,
  edit db: State,
  edit tx: Tx,
  seen: Seen<Report>,
  reason: Reason,
) {
  spec withdrawn = (seen.value.factory_id, seen.value.number)

  // The visit goes, with each fix and decision for the findings that it raised, and no other.
  claim if succeeds {
    db.visits.row(withdrawn) is none and db.visits.differs_only_at(old db.visits, withdrawn)
  }

  claim every key: FixKey {
    if succeeds and (key.0, key.1) == withdrawn {
      db.fixes.row(key) is none and db.reviews.row(key) is none
    } else {
      identical(db.fixes.row(key), (old db).fixes.row(key))
        and identical(db.reviews.row(key), (old db).reviews.row(key))
    }
  }

  // Only the entries gain any text, so no other table gets a copy of the reason.
  claim identical(db.names, old db.names)
    and identical(db.factories, old db.factories)
    and identical(db.contacts, old db.contacts)

  claim every key: ExtensionKey {
    identical(db.extensions.row(key), (old db).extensions.row(key))
      or (db.extensions.row(key) is none and (key.0, key.1) == withdrawn)
  }

  (user, factory_id, number) = (User.of_staff(staff), seen.value.factory_id, seen.value.number)
  if not access.is_admin(user) {
    fail calls.forbidden("Only an admin can withdraw a visit that has been answered.")
  }

  viewer = access.viewer(db, user, factory_id)
  visit = visit_if_latest(db, viewer, number)
  seen.check_unchanged(one(user, db, factory_id, number))
  fixes_removed = fix_count(db, viewer, number)
  if fixes_removed == 0 {
    fail calls.invalid("This visit hasn't been answered, so withdraw it without a reason.")
  }

  entry = Withdrawal {
    number,
    visit_day: visit.day,
    admin_id: tx.user_id,
    day: viewer.factory(db).today(tx.now),
    reason,
    fixes_removed,
  }

  position = db.withdrawals.count_under(factory_id) + 1
  db.withdrawals.insert((factory_id, position), Private(factory_id, entry))
  _ = db.fixes.remove_range(:under((factory_id, number)))
  _ = db.reviews.remove_range(:under((factory_id, number)))
  remove_visit(edit db, edit tx, (factory_id, number))
}

fn remove_visit(edit db: State, edit tx: Tx, key: VisitKey) {
  db.visits.remove(key)
  clear_removed_findings(edit db, key, [])
  notices.tell_contacts(db, edit tx, key.0, :visit_withdrawn)
}
