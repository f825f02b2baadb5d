// The ledger's file: a checksum, and then the ledger.
import bytes
import crc
import io
import ./ledger { Ledger }

pub table Unreadable | message: Str {
  missing            | "there's no ledger yet: import an export first, or name one with --ledger"
  damaged            | "the ledger is damaged, or wasn't written by this version"
}

pub fn load(path: Path) -> Ledger {
  saved = io.read(path) catch io.Error { reason: :missing, .. } { fail Unreadable.missing }
  decode(saved)
}

// Makes a change while other runs wait, and returns its message. If it fails, nothing is saved.
pub fn change<E>(
  path: Path,
  may_create: Bool,
  apply: pure fn(edit Ledger) -> Text fails E,
) -> Text {
  var message = ""
  io.update(path, contents => {
    if contents is none and not may_create { fail Unreadable.missing }
    var ledger = if contents is some(saved) { decode(saved) } else { Ledger() }
    message = apply(edit ledger)
    body = bytes.encode(ledger)
    concat([crc.crc32(0, body).be_bytes(), body])
  })

  message
}

fn decode(saved: [u8]) -> Ledger {
  checksum = saved.be32(0) else fail Unreadable.damaged
  if checksum != crc.crc32(0, saved[4..]) { fail Unreadable.damaged }
  bytes.try_decode<Ledger>(saved[4..]) else fail Unreadable.damaged
}
