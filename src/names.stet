// The names of closets, switches and ports.
import unicode

// What a name is looked up by, so that a change of case can't part a port from its mark.
pub type NameKey = distinct Text

pub fn key(name: Str) -> NameKey { NameKey(unicode.name_key(name)) }
