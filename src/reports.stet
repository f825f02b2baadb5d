// What the commands print.
import unicode
import ./checklist { Checklist, ListedStep }
import ./exports { Unit }
import ./history { Origin }
import ./labels { Label }
import ./ledger { Cancellation, Handover, Labeling, Ledger }
import ./policy { Policy }
import ./socket { Outcome, Stage }
import ./switch { Alert, Receipt }
import ./wording

pub fn receipt(done: Receipt) -> Text {
  var counts: List<(Int, Str)> = [(done.new_ports, "first seen")]
  for outcome, count in done.outcomes { counts.push((count, describe_outcome(outcome))) }
  counts.push((done.from_former_switches, "skipped: from a switch that's gone"))
  counts.retain(((count, _)) => count > 0)
  counts.sort_by(((count, label)) => (-count, label))

  var text = "Imported {counts.sum(((count, _)) => count).with_noun("reading", "readings")}.\n"
  text += unicode.format_table(counts.map(((count, label)) => ["  {count}", label]), [:right])
  for alert in done.alerts { text += "{describe_alert(alert)}\n" }
  text
}

table describe_outcome(outcome: Outcome) -> Str {
  :judged(:traffic)           => "traffic"
  :judged(:quiet)             => "quiet"
  :judged(:quiet_since_reset) => "quiet since a restart or clearing"
  :judged(:cleared)           => "not counted: counters cleared at an unknown time"
  :judged(:gap)               => "not counted: too long since the last reading"
  :judged(:odd_uptime)        => "not counted: uptime doesn't fit the clock"
  :late                       => "skipped: no newer than the port's latest"
  :contradiction              => "late, and showing traffic: count restarted"
}

fn describe_alert(alert: Alert) -> Text {
  match alert {
    :canceled(unit, port_name, was, label) =>
      canceled_line(unit, port_name, " had traffic", was, label)
    :changed_unit(was, now) => "CHANGED: {wording.unit(was)} is now {wording.unit(now)}. "
      + "If it has the same cables, `replace` carries the evidence over."
  }
}

fn canceled_line(unit: Unit, port_name: Str, cause: Str, was: Stage, label: Label) -> Text {
  "CANCELED: {unit.name} {port_name} in {unit.closet}{cause}."
    + wording.undoing(was)
    + wording.label(label)
}

pub fn handover(done: Handover) -> Text {
  var text = "{wording.unit(done.from)} is replaced by {wording.unit(done.to)}.\n"
  text += "Ports followed: {done.moved}. Ports dropped: {done.dropped}.\n"
  for marked in done.marked {
    text += "{marked.unit.name} {marked.name} is marked {marked.mark.name}.\n"
  }

  for Cancellation { port_name, was, label } in done.canceled {
    text += "{canceled_line(done.to, port_name, "", was, label)}\n"
  }

  text
}

pub fn labeling(done: Labeling) -> Text {
  var text = "Labels set: {done.set}. Labels cleared: {done.cleared}.\n"
  for alert in done.alerts {
    text += match alert {
      :unknown(switch_name, port_name) => "UNKNOWN: {switch_name} {port_name}\n"
      :canceled(unit, Cancellation { port_name, was, label }) =>
        "{canceled_line(unit, port_name, " was relabeled", was, label)}\n"
    }
  }

  text
}

pub fn applied(ledger: Ledger, list: Checklist, noticed_at: Moment?) -> Text {
  var text = ""
  for ListedStep { step, switch_name, port_name, .. } in list.steps {
    label = ledger.socket_named(switch_name, port_name).label
    text += "{wording.step_taken(switch_name, port_name, step, label, noticed_at)}\n"
  }

  text + "Steps recorded: {list.steps.size}. Rows skipped: {list.skipped}.\n"
}

// All the evidence about one port.
pub fn evidence(ledger: Ledger, switch_name: Str, port_name: Str, now: Moment) -> Text {
  switch = ledger.switch_named(switch_name)
  socket = ledger.socket_named(switch_name, port_name)
  history = socket.history
  latest = history.latest
  var rows: List<List<Text>> = [
    ["Port", "{socket.name} of {wording.unit(switch.unit)}"],
    ["Mark", ledger.mark_of(switch_name, port_name)?.name else "none"],
    ["Stage", wording.stage(socket.stage)],
    ["Status", wording.status(ledger.status(switch_name, port_name, now))],
    [
      "Latest reading",
      "{wording.moment(latest.at)}: link {latest.link.name}, in {latest.counters.received}, out {latest.counters.sent}",
    ],
    ["Count began", "{wording.moment(history.first.at)}: {describe_origin(history.origin)}"],
    ["Not vouched for", wording.whole_days(latest.at - history.first.at - history.quiet())],
    ["Proven quiet", wording.whole_days(history.quiet())],
  ]
  if not socket.label.is_blank() { rows.insert(1, ["Label", socket.label.text()]) }
  for span in history.quiet_spans() {
    rows.push(["", "{wording.moment(span.from)} to {wording.moment(span.to)}"])
  }

  unicode.format_table(rows, [])
}

table describe_origin(origin: Origin) -> Str {
  :first_seen    => "first seen"
  :traffic       => "traffic"
  :contradiction => "a late export showed traffic"
  :canceled      => "canceled by hand"
  :recabled      => "the cable came from another switch"
}

pub fn waiting_times(policy: Policy) -> Text {
  """
    quiet-days    {policy.quiet_days}
    notice-days   {policy.notice_days}
    trial-days    {policy.trial_days}
    max-gap-days  {policy.max_gap_days}
    fresh-days    {policy.fresh_days}

    """
}
