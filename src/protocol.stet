// What the devices and the relay say to each other. Each datagram is one message.
import ./experiment { Position }
import ./link { Link }

const max_datagram_size = 512
const max_name_size = 32
const name_characters = ascii_set_where(c => c is 'a'..='z' | 'A'..='Z' | '0'..='9' | '-' | '_')

pub type Role = sensor | feedback | button

pub table role_of(link: Link) -> Role {
  :sensor   => :sensor
  :feedback => :feedback
}

pub type Message = join(session: Text, role: Role) | act(Action)

// What a device does once it has a seat.
pub type Action =
  | touch(number: u32)
  | got(number: u32)
  | answer(pair_number: u32, choice: Position)
  | pong(link: Link, number: u32)

// The only role that may do this.
pub fn Action.role(self) -> Role {
  match self {
    :touch(_) => :sensor
    :got(_) => :feedback
    :answer(_, _) => :button
    :pong(link, _) => role_of(link)
  }
}

pub table JoinReply | text: Str {
  joined            | "joined\n"
  seat_taken        | "refused taken\n"
  too_many_sessions | "refused full\n"
}

pub fn ping(link: Link, number: u32) -> Text { "ping {link.name} {number}\n" }

// Returns none for anything that isn't a message, which the relay then ignores.
pub fn parse(datagram: [u8]) -> Message? {
  if datagram.size > max_datagram_size { return none }

  // Whatever follows a touch's number is for the feedback device, and needn't be text.
  if datagram.strip_prefix("touch ") is some(rest) {
    return :act(:touch(try parse_number(rest.cut(' ').0.trim_end())))
  }

  match (try datagram.utf8()).words().list() {
    ["join", name, role] if is_session_name(name) => :join(name, try Role.from_name(role))
    ["got", number] => :act(:got(try parse_number(number)))
    ["answer", pair, "1"] => :act(:answer(try parse_number(pair), :first))
    ["answer", pair, "2"] => :act(:answer(try parse_number(pair), :second))
    ["pong", link, number] => :act(:pong(try Link.from_name(link), try parse_number(number)))
    else => none
  }
}

fn parse_number(digits: [u8]) -> u32? { u32.of(try digits.parse_digits(10)) }

fn is_session_name(name: Str) -> Bool {
  name.size <= max_name_size and name.bytes.all(c => name_characters.has(c))
}
