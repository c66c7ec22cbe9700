// Reads the user's file of agencies and holidays.
import json { Json }
import settings
import time
import tzdata
import zone
import ./application { Agencies }
import ./deadline { Calendar, Day, Weekday }

data ConfigFile is Json {
  time_zone: ZoneName,
  weekend: Weekend = [:saturday, :sunday],
  holidays: List<time.Date>,
  agencies: Agencies,
}

type ZoneName = Text where tzdata.load(it) is not none, "must be a name such as Australia/Sydney"
type Weekend = List<Weekday> where Weekday.all.any(day => not it.has(day)), "leaves no working day"

pub data Config { time_zone: zone.Zone, calendar: Calendar, agencies: Agencies }

pub fn load(path: Path) -> Config {
  file = settings.json_file<ConfigFile>(path)
  time_zone = tzdata.load(file.time_zone) else panic("the name was checked as it was read")
  holidays = Set.of(file.holidays.map(date => date.day_number()))
  Config {
    time_zone,
    calendar: Calendar { weekend: file.weekend, holidays },
    agencies: file.agencies,
  }
}

// The office's date at that moment.
pub fn Config.day_of(self, moment: Moment) -> Day { @time_zone.to_local(moment).date.day_number() }
