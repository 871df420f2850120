// Amounts of processor and memory, and what the system's overhead leaves of a machine.
import json { Json }

// Every amount is a whole number of thousandths, of a core or of a GiB, so nothing is ever rounded
// when amounts are added up.
pub const unit = 1000

pub const max_amount = 10_000 * unit

pub type Amount = Int where 0 <= it <= max_amount
pub type Percent = Int where 0 <= it <= 100

pub type Resource = cpu | memory

pub fn Resource.other(self) -> Resource {
  if self == :cpu { :memory } else { :cpu }
}

pub data Resources { cpu: Amount, memory: Amount }
pub Resources is Json

// What one copy of a service asks for. It always takes some of each resource.
pub type Need = Resources where it.cpu > 0 and it.memory > 0

pub fn Resources.of(self, resource: Resource) -> Amount {
  match resource {
    :cpu => @cpu
    :memory => @memory
  }
}

pub fn Resources.fits_in(self, room: Resources) -> Bool {
  @cpu <= room.cpu and @memory <= room.memory
}

// What the system keeps of each machine: a fixed amount, and a share of the machine on top.
pub data Overhead { fixed: Resources, share: Percent }
pub Overhead is Json

// What copies can use of a machine of this size.
pub fn Overhead.room_in(self, size: Resources) -> Resources {
  claim is_left_over(result.cpu, size.cpu, @fixed.cpu, @share)
  claim is_left_over(result.memory, size.memory, @fixed.memory, @share)

  // Overhead never makes a machine larger.
  claim result.fits_in(size)

  Resources {
    cpu: left_over(size.cpu, @fixed.cpu, @share),
    memory: left_over(size.memory, @fixed.memory, @share),
  }
}

// Whether `room` is the most that can be used while the system still gets all of its part.
spec fn is_left_over(room: Int, size: Int, fixed: Int, share: Int) -> Bool {
  available = size * (100 - share)
  (room == 0 or (room + fixed) * 100 <= available) and (room + 1 + fixed) * 100 > available
}

fn left_over(size: Amount, fixed: Amount, share: Percent) -> Amount {
  max(size * (100 - share) / 100 - fixed, 0)
}
