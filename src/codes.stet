// The options that the library has to know about. The daemon gives all the others their meaning.

pub const subnet_mask: u8 = 1
pub const routers: u8 = 3
pub const vendor_specific: u8 = 43
pub const lease_time: u8 = 51
pub const overload: u8 = 52
pub const message_type: u8 = 53
pub const server_identifier: u8 = 54
pub const request_list: u8 = 55
pub const max_message_size: u8 = 57
pub const client_identifier: u8 = 61
pub const boot_file: u8 = 67
pub const relay_information: u8 = 82
pub const vendor_identified: u8 = 125
pub const ipxe: u8 = 175
