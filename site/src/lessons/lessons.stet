// The teaching stars. All are invented, and named for constellations that are no longer in use.
import json { Json }
import ../notebook/star { Catalog, Declination, Evidence, Kind, Period, PeriodError, Star, Timing }
import ../sky/dates { Written }
import ./invent { Dip, Inventor, Truth }

pub table Lesson | title: Str     | riddle: Str {
  felis          | "RW Felis"     | "Twenty minutes late"
  noctuae        | "TY Noctuae"   | "Just as late, for another reason"
  rangiferi      | "V Rangiferi"  | "Nobody looked for sixty years"
  vespae         | "SZ Vespae"    | "Eight minutes late, all at once"
  quadrantis     | "U Quadrantis" | "A cloud and a slip of the pen"
}

pub Lesson is Json

pub fn exercise(lesson: Lesson) -> Str {
  match lesson {
    :felis => """
      Open the rate of change, and follow its working back to a single brightness reading. Then
      compare this star with TY Noctuae, which is just as late.
      """
    :noctuae => """
      The catalog rounded this period to five decimals. See in chapter 5 how a fraction of a second
      in each cycle adds up to twenty minutes.
      """
    :rangiferi => """
      Slip the long gap each way in chapter 4. Then find the eclipse that tells the rivals apart in
      chapter 6, and pretend to observe it.
      """
    :vespae => """
      The camera's software had already made the last night's times heliocentric. Change that
      night's clock in chapter 3, and watch the delay vanish.
      """
    :quadrantis => """
      Exclude the stray timing in chapter 5, and the clouded reading in chapter 2. Restore them, and
      every digit comes back.
      """
  }
}

table truth(lesson: Lesson) -> Truth {
  :felis      => Truth { epoch: 2451204.4132, period: 1.2731842, bend: 2.17e-10 }
  :noctuae    => Truth { epoch: 2452789.5518, period: 2.1460735 }
  :rangiferi  => Truth { epoch: 2438295.3741, period: 0.41236585 }
  :vespae     => Truth { epoch: 2455136.4427, period: 0.8934611 }
  :quadrantis => Truth { epoch: 2454587.4905, period: 1.6620948 }
}

// The catalog has the true epoch, but its own idea of the period.
table listing(lesson: Lesson) -> (F64, Declination, Period, PeriodError) {
  :felis      => (9.85, -18.4, 1.2731842, 0.0000004)
  :noctuae    => (14.2, -24.5, 2.14607, 0.000005)
  :rangiferi  => (2.6, 74.2, 0.412372, 0.000006)
  :vespae     => (2.8, 27.3, 0.8934611, 0.0000002)
  :quadrantis => (15.4, 50.6, 1.6620948, 0.0000003)
}

pub fn Lesson.star(self) -> Star {
  (hours, declination, period, period_error) = listing(self)
  catalog = Catalog {
    right_ascension: hours * 15.0,
    declination,
    epoch: :julian(truth(self).epoch),
    epoch_scale: :hjd,
    period,
    period_error,
  }

  var inventor = Inventor(Star { name: @title, catalog }, truth(self), 1 + Int(self))
  match self {
    :felis => observe_felis(edit inventor)
    :noctuae => observe_noctuae(edit inventor)
    :rangiferi => observe_rangiferi(edit inventor)
    :vespae => observe_vespae(edit inventor)
    :quadrantis => observe_quadrantis(edit inventor)
  }

  inventor.star
}

// What someone would find if they watched this star around a heliocentric date.
pub fn Lesson.observe(self, date: F64, kind: Kind = :primary) -> Evidence? {
  time = try Written.of(:julian(truth(self).eclipse_near(date, kind: kind).round_to(5)))
  :timing(Timing { time, error: 0.0001 })
}

fn observe_felis(edit inventor: Inventor) {
  inventor.timings([1987.2, 1989.1, 1991.2, 1993.1, 1995.2, 1997.1], 0.0012, :hjd, "Photometer")
  inventor.timings([1999.1, 2001.2, 2004.1, 2007.2, 2010.1, 2013.2, 2016.1], 0.0005, :hjd, "CCD")
  inventor.timings([2019.1, 2021.1], 0.0002, :bjd, "Satellite")
  inventor.timings([2023.2, 2025.1], 0.0004, :jd, "My notebook")
  curve = inventor.night(2026.99, Dip { level: 9.42, depth: 0.86, reach: 0.085 }, :jd)
  _ = inventor.star.add("The late eclipse", :jd, :curve(curve))
}

fn observe_noctuae(edit inventor: Inventor) {
  inventor.timings([1996.3, 1998.4, 2000.3], 0.0015, :hjd, "By eye")
  inventor.timings([2003.4, 2006.3, 2009.4, 2012.3, 2015.4, 2018.3, 2021.4], 0.0005, :hjd, "CCD")
  inventor.timings([2024.3], 0.0004, :jd, "My notebook")
  curve = inventor.night(2026.36, Dip { level: 10.15, depth: 1.2, reach: 0.11 }, :jd)
  _ = inventor.star.add("The late eclipse", :jd, :curve(curve))
}

fn observe_rangiferi(edit inventor: Inventor) {
  inventor.timings([1963.72, 1963.85, 1964.0, 1964.15], 0.004, :hjd, "Patrol plate")
  inventor.timings([2026.86, 2026.9, 2026.94], 0.0006, :jd, "My notebook")
  curve = inventor.night(2026.99, Dip { level: 11.3, depth: 0.55, reach: 0.06 }, :jd)
  _ = inventor.star.add("December run", :jd, :curve(curve))
}

fn observe_vespae(edit inventor: Inventor) {
  inventor.timings([2009.8, 2011.0, 2012.7, 2014.1, 2015.9, 2017.7, 2019.0], 0.0004, :hjd, "CCD")
  inventor.timings([2020.8, 2022.1, 2023.7, 2024.9, 2025.8, 2026.1], 0.0003, :jd, "My notebook")
  curve = inventor.night(2026.87, Dip { level: 8.77, depth: 0.7, reach: 0.07 }, :hjd)
  _ = inventor.star.add("New camera", :jd, :curve(curve))
}

fn observe_quadrantis(edit inventor: Inventor) {
  inventor.timings([2008.3, 2010.4, 2012.3, 2014.5, 2016.3, 2018.4], 0.0005, :hjd, "CCD")
  inventor.timings([2020.3, 2021.5, 2025.4], 0.0004, :jd, "My notebook")
  inventor.timings([2023.4], 0.0004, :jd, "Copied by hand", blunder: 0.009)
  curve = inventor.night(2026.45, Dip { level: 10.6, depth: 0.95, reach: 0.09 }, :jd, spoiled: 17)
  _ = inventor.star.add("Passing cloud", :jd, :curve(curve))
}
