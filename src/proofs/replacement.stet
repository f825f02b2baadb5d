// A lemma for the proof of `Ledger.replace_switch`.
part of ledger

proof fn labels_stay_carried(
  carried: Switch,
  current: Switch,
  incoming: Switch,
  counts: Switch,
  earlier: Switch,
  routes: Map<NameKey, NameKey>,
) {
  require has_cables_labels(carried, incoming, counts, routes)
  require current.has_labels_of(carried), counts.has_labels_of(earlier)
  claim has_cables_labels(current, incoming, earlier, routes)
}
