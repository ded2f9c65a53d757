// The first and last days that a Date can be.
import time { DayNumber }

pub const calendar_start: DayNumber = -719_528
pub const calendar_end: DayNumber = 2_932_896
