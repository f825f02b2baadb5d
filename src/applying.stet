// Records the steps on a saved work list.
part of ledger

pub fn Ledger.apply(edit self, list: Checklist, now: Moment) {
  blocks = @blocks(now)  // No step changes them.
  for listed in list.steps {
    @take_listed(listed, blocks, now) catch Refusal(refusal) {
      fail BadLine { line: listed.line, problem: refusal.message }
    }
  }

  if list.unreadable is some(bad) { fail bad }
}

fn Ledger.take_listed(edit self, listed: ListedStep, blocks: Blocks, now: Moment) {
  ListedStep { step, switch_name, port_name, .. } = listed
  label = @socket_named(switch_name, port_name).label
  if not listed.is_for(label) {
    current = if label.is_blank() { " none" } else { wording.label(label) }
    fail Refusal { message: "the label differs: {switch_name} {port_name} now has{current}" }
  }

  @take_step(switch_name, port_name, step, @circumstances(switch_name, port_name, blocks, now))
}
