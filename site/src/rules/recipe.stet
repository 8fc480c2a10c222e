// What the viewer has told one hopper to do.
import ./kinds { Kind, kind_count }

// `kinds` says whether it has each kind.
pub data Recipe { kinds: [Bool; kind_count], is_melting: Bool }

pub const opening = Recipe { kinds: [true; kind_count], is_melting: false }

pub fn Recipe.has(self, kind: Kind) -> Bool { @kinds[Int(kind)] }

pub fn Recipe.melts(self, kind: Kind) -> Bool { @is_melting and not @has(kind) }
