// Gives ports the labels in the cabling records.
part of ledger

// What a file of cabling records did. It counts rows.
pub data Labeling { set: Int = 0, cleared: Int = 0, alerts: List<LabelAlert> = [] }

pub type LabelAlert = unknown(switch_name: Text, port_name: Text) | canceled(Unit, Cancellation)

pub fn Ledger.label_ports(edit self, ports: [LabeledPort], now: Moment) -> Labeling {
  var done = Labeling {}
  for LabeledPort { switch_name, port_name, label } in ports {
    if edit @switches.get(key(switch_name)) is some(switch)
        and edit switch.sockets.get(key(port_name)) is some(socket) {
      earlier = copy socket.label
      if socket.relabel(label, now) is some(was) {
        done.alerts.push(:canceled(switch.unit, Cancellation {
          port_name: socket.name,
          was,
          label: earlier,
        }))
      }

      if label.is_blank() { done.cleared += 1 } else { done.set += 1 }
    } else {
      done.alerts.push(:unknown(switch_name, port_name))
    }
  }

  done
}
