// Lemmas for the proof of `Ledger.add_snapshots`.
part of ledger

proof fn descent_is_transitive(first: Ledger, second: Ledger, third: Ledger) {
  require second.descends_from(first), third.descends_from(second)
  claim third.descends_from(first)
}

proof fn taken_stays_taken(before: Ledger, after: Ledger, snapshot: Snapshot) {
  require before.has_imported(snapshot), after.descends_from(before)
  claim after.has_imported(snapshot)
}
