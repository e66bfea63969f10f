// Every day and time is the office's, and a letter lasts until the end of a day there. Its time
// zone is saved, since the rules need it too.
import settings
import time { Date, TimeOfDay }
import tzdata
import zone { Zone }
import server/config
import server/rules
import ./state { database, State }

pub fn save_zone_from_settings() {
  name: Text = "{settings.text("TIME_ZONE") else return}"
  if tzdata.load(name) is none {
    fail config.invalid("TIME_ZONE", "set it to a name such as America/New_York")
  }

  database.change(rules.no_caller(), (db, _) => db.time_zone = name)
}

// The office's clock during one call. Loading its zone takes a while, so make one and pass it on.
pub type OfficeClock { zone: Zone, pub readonly today: Date }

pub fn OfficeClock.new(db: State, now: Moment) -> OfficeClock {
  office = tzdata.load(db.time_zone) else panic("the zone was checked before it was saved")
  today = office.to_local(now).date
  OfficeClock { zone: office, today }
}

pub fn OfficeClock.day_of(self, moment: Moment) -> Date { @zone.to_local(moment).date }

// A moment as the office's clock showed it. `moment` is there to sort by.
pub data OfficeTime { date: Date, time: TimeOfDay, zone: Text, moment: Moment }

// The zone reads as "EST (America/New_York)". The first part tells apart the two 1:30s of the night
// when the clocks go back.
pub fn OfficeClock.time_of(self, moment: Moment) -> OfficeTime {
  name = @zone.name() else panic("tzdata names each zone")
  (local, short_name) = (@zone.to_local(moment), @zone.offset_at(moment).name)
  OfficeTime {
    date: local.date,
    time: local.time,
    zone: if short_name == name { short_name } else { "{short_name} ({name})" },
    moment,
  }
}

// Mail can arrive in any order, so this is to the second.
pub fn OfficeClock.for_mail(self, moment: Moment) -> Text {
  at = @time_of(moment)
  digits = [at.time.hour, at.time.minute, at.time.second].map(it => it.zero_pad(2)).join(":")
  "{at.date} at {digits} {at.zone}"
}
