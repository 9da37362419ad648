// Values that several files' tests share.
import ./law { BreakTotal, Law }

pub fn usual_law() -> Law {
  Law {
    time_zone: "Europe/London",
    min_break_minutes: 30,
    break_totals: [BreakTotal { duty_over_minutes: 540, break_minutes: 45 }],
    max_driving_without_break_minutes: 270,
    max_daily_driving_minutes: 540,
    max_weekly_driving_minutes: 2_400,
    max_duty_minutes: 780,
    min_rest_minutes: 660,
  }
}
