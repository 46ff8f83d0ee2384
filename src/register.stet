// What the association's files say about its homes. The program never changes any of it.
import time { Date }
import ./rules { Count, Days, Rules }

pub type HomeId = distinct Text
pub type Kroner = Int where it >= 0, "can't be negative"

pub data Home {
  id: HomeId,
  address: Text,
  estate: Text,
  rooms: Count,
  rent: Kroner,
  is_step_free: Bool = false,
  // The first day on which it's empty. This is none for a home that nobody has given notice on.
  vacant_from: Date? = none,
  // This replaces the association's usual time for repainting.
  repaint_days: Days? = none,
}

pub data Register { rules: Rules, homes: Map<HomeId, Home> }
