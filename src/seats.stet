// Which device plays each role in one session.
import net
import ./protocol { Role }

// A device that has been silent for this long is taken to have left.
pub const silence_limit = 5s

type Seat { device: net.Peer, heard_at: MonotonicTime }

pub type Seats { by_role: Map<Role, Seat> = Map() }

pub fn Seats.new() -> Seats { Seats {} }

pub fn Seats.holder(self, role: Role) -> net.Peer? { @by_role.get(role)?.device }

fn Seats.is_present(self, role: Role, now: MonotonicTime) -> Bool {
  @by_role.get(role) is some(seat) and now - seat.heard_at < silence_limit
}

pub fn Seats.is_everyone_present(self, now: MonotonicTime) -> Bool {
  Role.all.all(role => @is_present(role, now))
}

// The seat is empty, or it's this device's, or its holder has been silent for five seconds.
pub spec fn Seats.has_room_for(self, role: Role, device: net.Peer, now: MonotonicTime) -> Bool {
  @by_role.get(role) is not some(seat) or seat.device == device or now - seat.heard_at >= 5s
}

// Gives the device the seat, or renews its hold. Returns false if another device is still there.
pub fn Seats.sit(edit self, role: Role, device: net.Peer, now: MonotonicTime) -> Bool {
  // A device that was heard from lately can't be put out of its seat.
  claim every seated: Role {
    if (old self).is_present(seated, now) { @holder(seated) == (old self).holder(seated) }
  }

  claim result == (@holder(role) == device)
  claim result == (old self).has_room_for(role, device, now)

  if @is_present(role, now) and @holder(role) != device { return false }
  @by_role[role] = Seat { device, heard_at: max(@by_role.get(role)?.heard_at else now, now) }
  true
}

pub fn Seats.vacate(edit self, role: Role, device: net.Peer) {
  if @holder(role) == device { @by_role.swap_remove(role) }
}
