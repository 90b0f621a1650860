// What the company can buy. Prices are in dollars, and fuel is in dollars for each MWh.

pub table Wire | title: Str     | megawatts: Size | ohms_per_km: F64 | price_per_km: Size {
  timber       | "Timber poles" | 8               | 0.9              | 70_000
  steel        | "Steel masts"  | 24              | 0.3              | 260_000
  pylons       | "Great pylons" | 70              | 0.08             | 750_000
}

// A plant is built a unit at a time, and `megawatts` and `price` are for one of them.
pub table Plant | title: Str | unit: Str | megawatts: Size | price: Size | fuel: Size
    | most_units: Size {
  solar  | "Solar"  | "solar field"   | 10 | 5_000_000  | 0   | 4
  wind   | "Wind"   | "wind turbine"  | 12 | 10_000_000 | 1   | 5
  dam    | "Hydro"  | "dam turbine"   | 12 | 14_000_000 | 4   | 4
  falls  | "Hydro"  | "falls turbine" | 25 | 42_000_000 | 6   | 4
  coal   | "Coal"   | "coal boiler"   | 30 | 34_000_000 | 48  | 3
  gas    | "Gas"    | "gas turbine"   | 15 | 9_000_000  | 76  | 3
  diesel | "Diesel" | "diesel set"    | 2  | 600_000    | 125 | 3
}
