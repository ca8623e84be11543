// PROTOCOL.md's kinds of request and reply, for the tests' clients.

pub const set: u8 = 0x01
pub const check_in: u8 = 0x02
pub const fetch: u8 = 0x03
pub const confirm: u8 = 0x04
pub const raise: u8 = 0x05
pub const survey: u8 = 0x06
pub const start: u8 = 0x07

// This would be a request, but the protocol has no such kind.
pub const unknown: u8 = 0x7f

pub const saved: u8 = 0x81
pub const conflict: u8 = 0x82
pub const current: u8 = 0x84
pub const offer: u8 = 0x85
pub const no_room: u8 = 0x86
pub const block: u8 = 0x87
pub const activate: u8 = 0x88
pub const mismatch: u8 = 0x89
pub const gone: u8 = 0x8a
pub const ahead: u8 = 0x8b
pub const behind: u8 = 0x8c
pub const offers: u8 = 0x8d

pub const try_later: u8 = 0xf0
pub const bad_request: u8 = 0xf1
pub const forbidden: u8 = 0xf2
pub const challenge: u8 = 0xf3
