// The register's days are the office's, wherever the server or the reader is.
import time { Date }
import tzdata
import ../share/days

const zone = tzdata.load(days.office_zone) else panic("that's a zone")

pub fn today(now: Moment) -> Date { zone.to_local(now).date }

test "the day turns at midnight in Mexico City, which is 06:00 UTC" {
  midnight = time.parse("2027-07-01T06:00:00Z") else panic("that's a time")
  expect "{today(midnight - 1ms)}" == "2027-06-30" and "{today(midnight)}" == "2027-07-01"
}
