// The options that the library has to know about. The daemon gives all the others their meaning.

pub const vendor_specific: u8 = 43
pub const overload: u8 = 52
pub const max_message_size: u8 = 57
pub const relay_information: u8 = 82
pub const vendor_identified: u8 = 125
pub const ipxe: u8 = 175
