// How long a pass stays valid. The day of the pass counts as its first.
import time { Date }

pub type Unit = days | months
pub type Length = Int where 1 <= it <= 9_999, "Enter a whole number from 1 to 9,999."
pub data Period { length: Length, unit: Unit }

const first_date = Date { year: 0, month: 1, day: 1 }
const last_date = Date { year: 9999, month: 12, day: 31 }

// What "valid" means, with no date worked out: fewer whole days or months have gone by than the
// period has.
pub spec fn is_within(period: Period, passed_on: Date, day: Date) -> Bool {
  months_apart = (day.year - passed_on.year) * 12 + day.month - passed_on.month
  gone_by = match period.unit {
    :days => day.day_number() - passed_on.day_number()
    :months => if day.day < passed_on.day { months_apart - 1 } else { months_apart }
  }

  passed_on <= day and gone_by < period.length
}

pub fn Period.covers(self, passed_on: Date, day: Date) -> Bool {
  claim result == is_within(self, passed_on, day)

  passed_on <= day <= @last_day(passed_on)
}

// The last day on which a pass is valid.
pub fn Period.last_day(self, passed_on: Date) -> Date {
  claim every day: Date {
    (passed_on <= day <= result) == is_within(self, passed_on, day)
  }

  match @unit {
    :days => passed_on.plus_days(@length - 1) else last_date
    :months => {
      if passed_on.day == 1 {
        passed_on.plus_months(@length - 1)?.with_day(31) else last_date
      } else {
        Date { ..passed_on, day: passed_on.day - 1 }.plus_months(@length) else last_date
      }
    }
  }
}

// The earliest day on which someone could pass, and still have that be valid on `day`.
pub fn Period.earliest_pass(self, day: Date) -> Date {
  claim every passed_on: Date {
    (result <= passed_on <= day) == is_within(self, passed_on, day)
  }

  too_early = match @unit {
    :days => day.plus_days(-@length)
    :months => day.plus_months(-@length)
  }

  too_early?.plus_days(1) else first_date
}

pub fn Period.describe(self) -> Text {
  match @unit {
    :days => @length.with_noun("day", "days")
    :months => @length.with_noun("month", "months")
  }
}
