// What the company can buy. Prices are in dollars, and fuel is in dollars for each MWh.

pub table Wire | title: Str     | megawatts: Size | ohms_per_km: F64 | price_per_km: Size {
  timber       | "Timber poles" | 8               | 0.9              | 100_000
  steel        | "Steel masts"  | 24              | 0.3              | 380_000
  pylons       | "Great pylons" | 70              | 0.08             | 900_000
}

// How long a line stays down once a storm has felled it. Great pylons never fall.
pub table days_down(wire: Wire) -> Size {
  :timber => 60
  :steel  => 30
  :pylons => 0
}

// A plant is built a unit at a time, up to `most` of them. `megawatts` and `price` are for one.
pub table Plant | unit: Str       | megawatts: Size | price: Size | fuel: Size | most: Size {
  solar         | "solar field"   | 10              | 8_000_000   | 0          | 4
  wind          | "wind turbine"  | 12              | 12_000_000  | 1          | 5
  dam           | "dam turbine"   | 12              | 15_000_000  | 4          | 4
  falls         | "falls turbine" | 25              | 30_000_000  | 6          | 4
  coal          | "coal boiler"   | 30              | 24_000_000  | 35         | 3
  gas           | "gas turbine"   | 15              | 8_000_000   | 55         | 3
  diesel        | "diesel set"    | 2               | 600_000     | 90         | 3
}

pub fn Plant.source(self) -> Text {
  if self is :dam | :falls { "hydro" } else { @name }
}
