import ../working/clock { TimeScale }

fn toward(hours: F64, declination: F64) -> Direction {
  Direction {
    right_ascension: given("", "{hours * 15.0}", :plain("°"), :entered, ""),
    declination: given("", "{declination}", :plain("°"), :entered, ""),
  }
}

fn on(scale: TimeScale, days: F64) -> Quantity { given("", "{days}", :date(scale), :timing, "") }

fn seconds_at(moment: Str, star: Direction) -> F64 {
  days = dates.from_moment(time.parse(moment) else panic("unreadable"))
  sun.light_time(on(:jd, days), star).number
}

// These are Starlink's values, as quoted in the notes of the IDL astronomy library's helio_jd.
test "light travel times agree with an independent reduction" {
  expect seconds_at("1999-10-29T00:00:00Z", toward(21.140278, -67.366667)).is_near(-59.0, 0.15)
  expect seconds_at("1999-10-29T00:00:00Z", toward(2.942611, 0.448611)).is_near(474.1, 0.15)
  expect seconds_at("1992-02-29T03:15:56Z", toward(12.940944, 42.171389)).is_near(350.8, 0.15)
  expect seconds_at("2000-03-01T10:26:32Z", toward(14.476861, -20.703056)).is_near(243.7, 0.15)
}

test "a star at the pole of the ecliptic needs no correction" (day: u16) {
  expect sun.light_time(on(:jd, 2430000.0 + F64(day)), toward(18.0, 66.5607)).number == 0.0
}

test "only a time that was read on Earth gets the light travel time" {
  star = toward(2.942611, 0.448611)
  expect to_sun(on(:jd, 2451480.5), star).printed() == "2451480.505487 HJD (UTC)"
  expect to_sun(on(:hjd, 2451480.5), star).printed() == "2451480.5 HJD (UTC)"

  // TDB was 64.184 s ahead of UTC in 1999, and 69.184 s in 2023.
  expect to_sun(on(:bjd, 2451480.5), star).printed() == "2451480.499257 HJD (UTC)"
  expect to_sun(on(:bjd, 2460000.5), star).printed() == "2460000.499199 HJD (UTC)"
}

test "going to the Sun and back loses under a fifth of a second" (day: u16, hour: u8, north: i8) {
  star = toward(F64(hour % 24), F64(north) * 0.7)
  seen = on(:jd, 2430000.25 + F64(day))
  back = to_earth(to_sun(seen, star), star)
  expect back.unit == seen.unit and back.number.is_near(seen.number, 0.2 / 86400.0)
}
