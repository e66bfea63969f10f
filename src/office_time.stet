// Every day and time is the office's, and a letter lasts until the end of a day there. Its time
// zone is saved, since the rules need it too.
import settings
import time { Date, TimeOfDay }
import tzdata
import zone { Zone }
import server/config
import server/rules
import ./state { database, State }

pub fn save_zone_from_settings() {
  name: Text = "{settings.text("TIME_ZONE") else return}"
  if tzdata.load(name) is none {
    fail config.invalid("TIME_ZONE", "set it to a name such as America/New_York")
  }

  database.change(rules.no_caller(), (db, _) => db.time_zone = name)
}

// This takes a while, so call it once for a list.
pub fn zone_of(db: State) -> Zone {
  tzdata.load(db.time_zone) else panic("the zone was checked before it was saved")
}

// A moment as the office's clock showed it. `moment` is there to sort by.
pub data OfficeTime { date: Date, time: TimeOfDay, zone: Text, moment: Moment }

// The zone reads as "EST (America/New_York)". The first part tells apart the two 1:30s of the night
// when the clocks go back.
pub fn OfficeTime.new(office: Zone, moment: Moment) -> OfficeTime {
  name = office.name() else panic("tzdata names each zone")
  (local, short_name) = (office.to_local(moment), office.offset_at(moment).name)
  OfficeTime {
    date: local.date,
    time: local.time,
    zone: if short_name == name { short_name } else { "{short_name} ({name})" },
    moment,
  }
}

// Mail can arrive in any order, so this is to the second.
pub fn for_mail(db: State, moment: Moment) -> Text {
  at = OfficeTime(zone_of(db), moment)
  clock = [at.time.hour, at.time.minute, at.time.second].map(it => it.zero_pad(2)).join(":")
  "{at.date} at {clock} {at.zone}"
}
