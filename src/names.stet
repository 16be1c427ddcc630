// What a job, a room or a product is called.

pub const max_size = 30

// A name is kept in lower case, however it was typed.
pub type Name = Text
  where 1 <= it.size <= max_size and it.bytes.all(byte => byte is 'a'..='z' | '0'..='9' | '-')
