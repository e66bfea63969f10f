// A letter lasts until the end of a day in the office's time zone. That's saved, since the rules
// need it too.
import settings
import tzdata
import server/config
import server/rules
import ./state { database }

pub fn save_zone_from_settings() {
  name: Text = "{settings.text("TIME_ZONE") else return}"
  if tzdata.load(name) is none {
    fail config.invalid("TIME_ZONE", "set it to a name such as America/New_York")
  }

  database.change(rules.no_caller(), (db, _) => db.time_zone = name)
}
