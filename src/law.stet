// The limits on a driver's work, as the administrator supplies them. Every limit is inclusive, so
// a duty that meets one to the minute is legal.
import json { Json }
import tzdata
import zone { Zone }

pub type Minutes = Int where 0 <= it <= 10_080
pub type DailyMinutes = Int where 1 <= it <= 2_880

pub type ZoneName = Text
  where tzdata.load(it) is not none, "must name a time zone, such as Europe/London"

// A duty that lasts longer than `duty_over_minutes` needs `break_minutes` of breaks in all.
pub data BreakTotal { duty_over_minutes: Minutes, break_minutes: Minutes }
pub type BreakTotals = List<BreakTotal> where it.size <= 20, "must have at most 20 entries"

pub data Law {
  time_zone: ZoneName,
  min_break_minutes: DailyMinutes,  // A shorter pause isn't a break at all.
  break_totals: BreakTotals,
  max_driving_without_break_minutes: DailyMinutes,
  max_daily_driving_minutes: DailyMinutes,
  max_weekly_driving_minutes: Minutes,
  max_duty_minutes: DailyMinutes,
  min_rest_minutes: DailyMinutes,
}

pub Law is Json

pub fn Law.local_zone(self) -> Zone {
  tzdata.load(@time_zone) else panic("a ZoneName names a zone")
}
