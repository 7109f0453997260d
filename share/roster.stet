// The recruiting list, as everyone in the department may see it.
import json { Json }
import time { Date }

// A form shows the message that follows each `where`.
pub type Name = Text
  where not it.is_blank() and it.char_count() <= 100, "Enter a name of up to 100 characters."

pub type Seats = Int where 1 <= it <= 9_999, "Enter a whole number from 1 to 9,999."

// The class that's being recruited for. Its time zone decides what day it is today.
pub data Academy { name: Name, starts: Date, seats: Seats, time_zone: Text }

// Everyone may see all of it, and the chief sets all of it.
pub Academy is Json

pub data Roster { today: Date, academy: Academy }
