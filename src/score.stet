// What a morning is worth.
import ./guest { Guest }
import ./shift { Shift, max_complaints }

pub const points_per_spare_complaint = 50

// A guest pays once they're delivered, and tips by how long they waited.
pub fn points(paying: Guest) -> Int {
  if paying.place is not :delivered(_) { return 0 }
  paying.trip.kind.fare * (100 + paying.mood().tip) / 100
}

pub fn bonus(morning: Shift) -> Int {
  if morning.outcome() != :survived { return 0 }
  (max_complaints - morning.complaints()) * points_per_spare_complaint
}

pub fn total(morning: Shift) -> Int {
  claim result >= 0

  morning.crowd.guests.sum(each => points(each)) + bonus(morning)
}
