// Every day and time is the office's, and a letter lasts until the end of a day there. Its time
// zone is saved, since the rules need it too.
import settings
import time { Date, TimeOfDay }
import tzdata
import server/config
import server/rules
import ./state { database, State }

pub fn save_zone_from_settings() {
  name: Text = "{settings.text("TIME_ZONE") else return}"
  if tzdata.load(name) is none {
    fail config.invalid("TIME_ZONE", "set it to a name such as America/New_York")
  }

  database.change(rules.no_caller(), (db, _) => db.time_zone = name)
}

// A moment as the office's clock showed it. `moment` is there to sort by.
pub data OfficeTime { date: Date, time: TimeOfDay, zone: Text, moment: Moment }

// The zone reads as "EST (America/New_York)". The first part tells apart the two 1:30s of the night
// when the clocks go back.
pub fn OfficeTime.new(db: State, moment: Moment) -> OfficeTime {
  zone = tzdata.load(db.time_zone) else panic("the zone was checked before it was saved")
  (local, short_name) = (zone.to_local(moment), zone.offset_at(moment).name)
  OfficeTime {
    date: local.date,
    time: local.time,
    zone: if short_name == db.time_zone { short_name } else { "{short_name} ({db.time_zone})" },
    moment,
  }
}

// Mail can arrive in any order, so this is to the second.
pub fn for_mail(db: State, moment: Moment) -> Text {
  at = OfficeTime(db, moment)
  clock = [at.time.hour, at.time.minute, at.time.second].map(it => it.zero_pad(2)).join(":")
  "{at.date} at {clock} {at.zone}"
}
