// The recruiting list, as everyone in the department may see it.
import json { Json }
import time { Date }
import ./readiness { Check, Pass }

// A form shows the message that follows each `where`.
pub type Name = Text
  where not it.is_blank() and it.char_count() <= 100, "Enter a name of up to 100 characters."

pub type Seats = Int where 1 <= it <= 9_999, "Enter a whole number from 1 to 9,999."

// The class that's being recruited for. Its time zone decides what day it is today.
pub data Academy { name: Name, starts: Date, seats: Seats, time_zone: Text }

// Everyone may see all of it, and the chief sets all of it.
pub Academy is Json

pub type Status = waiting | withdrawn

// Why someone withdrew. These are fixed, to keep anything personal out of the history.
pub table Reason | words: Str {
  own_choice     | "chose not to go on"
  another_job    | "took another job"
  moved_away     | "moved away"
  no_response    | "stopped responding"
  mistake        | "was added by mistake"
}

// One candidate. `revision` is different after each change to them.
pub data Entry { key id: Text, revision: Text, name: Text, status: Status, passes: List<Pass> }

pub data Roster { today: Date, academy: Academy, checks: List<Check>, entries: List<Entry> }
