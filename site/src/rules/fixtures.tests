// A small farm whose figures are easy to work out by hand.
import ./farm { Entry, Farm, Meal, Movement, Pen, Plan }
import ./feeding { Band, FeedingTable }
import ./sea { Normals }
import ./silo { Silo, Sounding }
import ./units { Day, Hundredths, Pellet }

fn band(from_grams: feeding.BandGrams, pellet: Pellet, fcr: feeding.Fcr) -> Band {
  Band { from_grams, pellet, fcr, rates: List.filled_by(9, i => Hundredths.units(20 * (i + 1))) }
}

fn sounded(name: units.Name, day: Day, pellet: Pellet, kg: units.SiloKg) -> Silo {
  Silo { name, capacity: 20_000, soundings: Map.of([day], it => (it, Sounding { pellet, kg })) }
}

// The water is at 10 °C, and fish eat a tenth of a percent for each degree. They change from 6 mm
// to 9 mm at 1,030 g. North has 100,000 fish of 1,000 g, South has 50,000 of 2,000 g, and Spare has
// none.
pub fn small_farm(stocked_on: Day) -> Farm {
  Farm {
    name: "Testvika",
    pens: [Pen { name: "North" }, Pen { name: "South" }, Pen { name: "Spare" }],
    movements: [
      Movement { id: 1, day: stocked_on, origin: :stocked(1000), to: 0, count: 100_000 },
      Movement { id: 2, day: stocked_on, origin: :stocked(2000), to: 1, count: 50_000 },
    ],
    silos: [
      sounded("Port", stocked_on, :mm6, 5000),
      sounded("Starboard", stocked_on, :mm9, 7000),
      Silo { name: "Aft", capacity: 20_000 },
    ],
    table: FeedingTable { bands: [band(0, :mm6, 1.00), band(1030, :mm9, 1.25)] },
    normals: Normals { months: List.filled(12, 10.0) },
  }
}

pub fn fed(kg: units.DailyKg, pellet: Pellet) -> Entry { Entry { meal: Meal { kg, pellet } } }

// A transfer from South to Spare, with its own weight.
pub fn graded(day: Day, count: units.FishCount, weighed: units.FishGrams) -> Movement {
  Movement { id: 3, day, origin: :pen(1), to: 2, count, weighed }
}

// A plan for South, with the usual fast.
pub fn plan_for(day: Day, count: units.FishCount? = none, id: Int = 1) -> Plan {
  Plan { id, day, pen: 1, count, degree_days: 40 }
}
