// What a terminal sends for each key that isn't plain text.

pub const enter = "\r"
pub const tab = "\t"
pub const back_tab = "\x1b[Z"
pub const escape = "\x1b"
pub const backspace = "\x7f"
pub const delete = "\x1b[3~"
pub const ctrl_c = "\x03"

pub const up = "\x1b[A"
pub const down = "\x1b[B"
pub const right = "\x1b[C"
pub const left = "\x1b[D"
pub const home = "\x1b[H"
pub const end = "\x1b[F"
pub const page_up = "\x1b[5~"
pub const page_down = "\x1b[6~"

// These point at Candidates on a screen of 80 by 24.
pub const wheel_up_over_candidates = "\x1b[<64;5;16M"
pub const wheel_down_over_candidates = "\x1b[<65;5;16M"

pub fn pasted(text: Str) -> Text { "\x1b[200~{text}\x1b[201~" }
