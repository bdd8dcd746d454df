// What the devices and the relay say to each other. Each datagram is one message.

pub const max_datagram_size = 512
const max_name_size = 32
const name_characters = ascii_set_where(c => c is 'a'..='z' | 'A'..='Z' | '0'..='9' | '-' | '_')

pub type Role = sensor | feedback | button

pub type Message = join(session: Text, role: Role)

pub table JoinReply | text: Str {
  joined            | "joined\n"
  seat_taken        | "refused taken\n"
  too_many_sessions | "refused full\n"
}

// Returns none for anything that isn't a message, which the relay then ignores.
pub fn parse(datagram: [u8]) -> Message? {
  match (try datagram.utf8()).words().list() {
    ["join", name, role] if is_session_name(name) => :join(name, try Role.from_name(role))
    else => none
  }
}

fn is_session_name(name: Str) -> Bool {
  name.size <= max_name_size and name.bytes.all(c => name_characters.has(c))
}
