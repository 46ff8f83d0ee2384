// Values that the tests of several modules share.
import time { Date }
import ./register { Home, HomeId }
import ./rules { Rules }

pub fn date(text: Str) -> Date { Date.parse(text) else panic("a test's dates are valid") }

pub fn usual_rules() -> Rules {
  Rules { repaint_days: 14, moving_days: 5, notice_days: 21, move_in_days: [1, 15] }
}

pub fn home(id: Str, rooms: Int) -> Home {
  Home {
    id: HomeId(id),
    address: "Vej {id}",
    estate: "Nord",
    estate_key: "nord",
    rooms,
    rent: 5000,
  }
}
