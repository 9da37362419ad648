// A driver who is taken off a duty that has begun is left a record of it, so that the work still
// counts as hers. The API calls these `relieved`, and so does the saved data.
part of state

pub fn record_key(duty: DayKey, driver: Str) -> RecordKey { (duty.0, duty.1, driver) }

// The duties of these dates that a driver has a record of.
fn State.duties_recorded_for(self, driver: Str, first: Date, last: Date) -> List<DayKey> {
  claim every key: DayKey {
    result.has(key)
      == (roster_spec.record_of(self, driver, key) is not none
        and first.day_number() <= key.0.day_number() <= last.day_number())
  }

  keys = @records
    .all_by(it => it.driver_day)
    .from((driver, first.day_number()))
    .through((driver, last.day_number()))
    .keys()
  prove every key in keys {
    @records.row(key) is not none
      and key.2 == driver
      and first.day_number() <= key.0.day_number() <= last.day_number()
  }

  prove every key: DayKey {
    if roster_spec.record_of(self, driver, key) is not none
        and first.day_number() <= key.0.day_number() <= last.day_number() {
      keys.has(record_key(key, driver))
    }
  }

  keys.map(key => (key.0, key.1))
}

// The duties of this date that anyone has a record of, once for each record.
fn State.duties_with_records(self, date: Date) -> List<DayKey> {
  claim result.is_empty() == every key: RecordKey { key.0 != date or @records.row(key) is none }

  @records.all().under(date).keys().map(key => (key.0, key.1))
}

// A name can be used again, so a record is of this duty only if its first departure is the same.
fn State.has_other_record(self, driver: Str, key: DayKey) -> Bool {
  claim result == roster_spec.has_other_record(self, driver, key)

  record = @records.get(record_key(key, driver)) else return false
  @duties.get(key) is some(duty) and duty.starts() != record.starts()
}
