// The server's idea of today.
import time { Date }
import tzdata
import ../share/details { Region }

pub fn today_in(region: Region, now: Moment) -> Date {
  zone = tzdata.load(region.zone) else panic("each region's zone is in the database")
  zone.to_local(now).date
}

test "a day starts earlier in Sydney than in Perth" {
  moment = time.parse("2027-03-01T13:30:00Z") else panic("that's a time")
  expect "{today_in(:nsw, moment)}" == "2027-03-02" and "{today_in(:wa, moment)}" == "2027-03-01"
  expect today_in(each(Region.all), moment).month == 3
}
