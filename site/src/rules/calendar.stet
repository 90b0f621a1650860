// How demand and the weather change, through the day and over the years. Nothing here is random, so
// a preview can be exact.
import ../power/grid { megawatt }
import ./catalog { Plant }
import ./valley { Place }

pub const last_year = 30

pub type Year = Int where 1 <= it <= last_year

// Every day has these three parts. Demand, sun and wind are percentages of their peaks.
pub table Period | title: Str | hours: Size | demand: Size | sun: Size | wind: Size {
  day            | "Day"      | 10          | 75           | 80        | 45
  evening        | "Evening"  | 5           | 100          | 10        | 40
  night          | "Night"    | 9           | 45           | 0         | 70
}

pub table Event | title: Str    | detail: Str {
  drought       | "Drought"     | "Hydro plants make only 60% of their usual power."
  winter        | "Hard winter" | "People use a quarter more power."
  smelter       | "The smelter" | "From then on, Slatewell wants 15 MW more at all hours."
  strike        | "Coal strike" | "Coal costs twice as much, which is more than gas."
  calm          | "Still air"   | "Wind turbines make a quarter of their usual power."
  storm         | "Storm"       | "It fells one timber or steel line."
}

pub const smelter_year = 15

pub table event_in(year: Year) -> Event? {
  7 or 24               => some(:drought)
  11 or 27              => some(:winter)
  calendar.smelter_year => some(:smelter)
  18                    => some(:strike)
  21                    => some(:calm)
  9 or 13 or 20 or 29   => some(:storm)
  else                  => none
}

pub fn has_storm(year: Year) -> Bool {
  claim result == (year is 9 | 13 | 20 | 29)

  event_in(year) is some(:storm)
}

pub fn has_smelter(place: Place, year: Year) -> Bool {
  place == :slatewell and year >= smelter_year
}

// The watts that a place asks for. Each person wants 1 kW at first, and 20 W more every year.
pub fn demand(place: Place, people: Size, year: Year, period: Period) -> Size {
  claim (result == 0) == (people == 0 and not (place == :slatewell and year >= 15))

  peak = people * (1000 + 20 * (year - 1))
  weather = if event_in(year) is some(:winter) { 125 } else { 100 }
  industry = if has_smelter(place, year) { 15 * megawatt } else { 0 }
  peak * period.demand * weather / 10_000 + industry
}

// The watts that one unit of a plant can make.
pub fn output(plant: Plant, year: Year, period: Period) -> Size {
  claim result <= plant.megawatts * 1_000_000

  full = plant.megawatts * megawatt
  match (plant, event_in(year)) {
    (:solar, _) => full * period.sun / 100
    (:wind, some(:calm)) => full * period.wind / 400
    (:wind, _) => full * period.wind / 100
    (:dam | :falls, some(:drought)) => full * 60 / 100
    else => full
  }
}

pub fn fuel_price(plant: Plant, year: Year) -> Size {
  if plant == :coal and event_in(year) is some(:strike) { plant.fuel * 2 } else { plant.fuel }
}
