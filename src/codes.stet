// The options that the library has to know about. The daemon gives all the others their meaning.

pub const overload: u8 = 52
pub const relay_information: u8 = 82
