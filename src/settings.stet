// What the allocator sets for the whole plan. These are saved with it, but aren't undone.
import ./needs { Weeks }

pub data Settings { weeks: Weeks = 8 }
