// A work list that was saved as CSV, and has come back to be recorded.
import csv
import ./labels { Label }
import ./names { key }
import ./rows { BadLine, Row }
import ./socket { Step }
import ./worklist { Action }

pub data Checklist {
  steps: List<ListedStep> = [],
  skipped: Int = 0,
  // Where reading stopped. It's reported only if no step before it is refused.
  unreadable: BadLine? = none,
}

// A part of the label is none if the file has no such column.
pub data ListedStep {
  line: Int,
  step: Step,
  switch_name: Text,
  port_name: Text,
  socket: Text?,
  room: Text?,
  department: Text?,
}

pub fn ListedStep.is_for(self, label: Label) -> Bool {
  claim result
    == not ((@socket is some(cell) and key(cell) != key(label.socket))
      or (@room is some(cell) and key(cell) != key(label.room))
      or (@department is some(cell) and key(cell) != key(label.department)))

  agrees(@socket, label.socket)
    and agrees(@room, label.room)
    and agrees(@department, label.department)
}

fn agrees(cell: Text?, part: Str) -> Bool {
  if cell is some(text) { key(text) == key(part) } else { true }
}

pub fn parse(text: Str) -> Checklist {
  var list = Checklist {}
  rows.each_row(text, ["action", "switch", "port"], row => {
    if read_step(row) is some(listed) { list.steps.push(listed) } else { list.skipped += 1 }
  }) catch BadLine(bad) {
    list.unreadable = bad
  }

  list
}

fn read_step(row: Row) -> ListedStep? {
  word = row.name("action")
  action = Action.all.first_where(known => known.text.equals_no_case_ascii(word))
    else fail row.bad_cell("action", "is unknown: {word}")
  step = try action.step
  ListedStep {
    line: row.line(),
    step,
    switch_name: csv.unescape_formula(row.name("switch")),
    port_name: csv.unescape_formula(row.name("port")),
    socket: read_part(row, "socket"),
    room: read_part(row, "room"),
    department: read_part(row, "department"),
  }
}

fn read_part(row: Row, column: Str) -> Text? {
  if row.has_column(column) { csv.unescape_formula(row.cell(column)) } else { none }
}
