// Where a port's cable comes out of the wall and whose it is, as the cabling records say.
import ./names { Address, NameKey, key }
import ./rows

// Any part may be blank. A port with no label has three blanks.
pub data Label { socket: Text = "", room: Text = "", department: Text = "" }

pub fn Label.parts(self) -> List<Text> { [@socket, @room, @department] }

pub fn Label.is_blank(self) -> Bool { self == Label {} }

pub fn Label.text(self) -> Text { @parts().filter(part => not part.is_empty()).join(", ") }

pub fn Label.belongs_to(self, department: NameKey) -> Bool {
  not @department.is_empty() and key(@department) == department
}

// Whether this label changes or blanks a filled part of an earlier one.
pub spec fn Label.departs_from(self, earlier: Label) -> Bool {
  (earlier.socket != "" and (@socket == "" or key(@socket) != key(earlier.socket)))
    or (earlier.room != "" and (@room == "" or key(@room) != key(earlier.room)))
    or (earlier.department != ""
      and (@department == "" or key(@department) != key(earlier.department)))
}

pub fn Label.keeps(self, earlier: Label) -> Bool {
  claim result == not @departs_from(earlier)

  keeps_part(@socket, earlier.socket)
    and keeps_part(@room, earlier.room)
    and keeps_part(@department, earlier.department)
}

fn keeps_part(part: Str, earlier: Str) -> Bool {
  earlier.is_empty() or (not part.is_empty() and key(part) == key(earlier))
}

// One row of the cabling records.
pub data LabeledPort { switch_name: Text, port_name: Text, label: Label }

pub fn parse(text: Str) -> List<LabeledPort> {
  var ports = List<LabeledPort>(), listed = Set<Address>()
  rows.each_row(text, ["switch", "port", "socket", "room", "department"], row => {
    (switch_name, port_name) = (row.name("switch"), row.name("port"))
    if not listed.add((key(switch_name), key(port_name))) {
      fail row.bad_cell("port", "is listed twice")
    }

    label = Label {
      socket: row.printable("socket"),
      room: row.printable("room"),
      department: row.printable("department"),
    }

    ports.push(LabeledPort { switch_name, port_name, label })
  })

  ports
}
