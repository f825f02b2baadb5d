// The names of closets, switches and ports.
import unicode

// What a name is looked up by, so that a change of case can't part a port from its mark.
pub type NameKey = distinct Text

pub fn key(name: Str) -> NameKey { NameKey(unicode.name_key(name)) }

// A switch's name and a port's, as a command or a file gives them. It's a pair because marks are
// saved under it.
pub type Address = (NameKey, NameKey)

// Where a cable is plugged in, whatever its switch is called.
pub data Place { serial: NameKey, port_key: NameKey }

// Sorts names as they're laid out on a switch, with Gi1/0/2 before Gi1/0/10.
pub fn sort_key(name: Str) -> Text {
  var padded = "", digits = ""
  for char in "{unicode.name_key(name)} ".chars {
    if char.is_digit() {
      digits.push_char(char)
      continue
    }

    if not digits.is_empty() { padded += digits.pad_start(10, '0') }
    digits.clear()
    padded.push_char(char)
  }

  padded
}

expect sort_key("Gi1/0/2") < sort_key("gi1/0/10") < sort_key("Gi2/0/1")
