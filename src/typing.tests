// What a terminal sends for the keys that have no letter.
pub const escape = "\x1b"
pub const up = "\x1b[A"
pub const down = "\x1b[B"
pub const right = "\x1b[C"
pub const left = "\x1b[D"
pub const delete = "\x1b[3~"
pub const ctrl_c = "\x03"
pub const clear_field = "\x15"  // Ctrl-U

pub fn alt(key: Str) -> Text { "\x1b{key}" }
