// The characters that come with the program, in the same layout as a user's file.

pub const file: [u8] = embed "starter.txt"
