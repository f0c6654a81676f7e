// What the allocator sets for the whole plan. These are saved with it, but aren't undone.
import ./needs { Weeks }

// The fewest pieces for which a top-up may start a parcel.
pub type MinimumParcel = Int where 1 <= it <= 20

pub data Settings { weeks: Weeks = 8, minimum_parcel: MinimumParcel = 1 }
