// The words that engineers choose. Each is checked once, where it's read.

pub const max_name_size = 32
pub const max_label_size = 120

// The name of an engineer, a service or some data. It's in lower case, so that a race can't hide
// behind two spellings of one name.
pub type Name = Text where is_name(it)

// What an event is called in the diagram. It has no effect on the order or the races.
pub type Label = Text where it.size <= max_label_size

fn is_name(text: Str) -> Bool {
  1 <= text.size <= max_name_size
    and text.bytes.all(byte => byte is 'a'..='z' | '0'..='9' | '-' | '_' | '.')
}

pub spec fn names_differ(names: [Name]) -> Bool {
  every a in 0..names.size {
    every b in 0..a { names[a] != names[b] }
  }
}
