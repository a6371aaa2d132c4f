// What the host has to work with. All times are in minutes.
import ./format { Series }

pub const max_screens = 8
pub const max_game_minutes = 120
pub const max_changeover = 30
pub const minutes_in_day = 24 * 60
pub const length_step = 15
pub const max_length = 12 * 60

pub type ScreenCount = Int where 1 <= it <= max_screens
pub type GameMinutes = Int where 1 <= it <= max_game_minutes
pub type Changeover = Int where 0 <= it <= max_changeover
pub type MinuteOfDay = Int where 0 <= it < minutes_in_day
pub type Length = Int where length_step <= it <= max_length and it % length_step == 0

pub data Evening {
  screens: ScreenCount = 2,
  starts_at: MinuteOfDay = 19 * 60,
  length: Length = 180,
  game_minutes: GameMinutes = 8,
  // A screen and its players are given this long between one match and the next.
  changeover: Changeover = 2,
}

pub fn Evening.full_length(self, series: Series) -> Int { series.most_games * @game_minutes }
