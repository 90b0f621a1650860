// An electrical network at one moment, with nothing of the game in it. Power is in whole watts, so
// that it adds up exactly.

pub const megawatt = 1_000_000

// A junction may have a generator, a town, both or neither. `cost` is in dollars for each MWh.
pub data Junction { capacity: Size = 0, cost: Size = 0, demand: Size = 0 }

// What a town can get from its own generator, with no help from any line.
pub fn Junction.own_supply(self) -> Size { min(@capacity, @demand) }

// A line's flow is positive when it runs from `from` to `to`, which are positions of junctions.
pub data Line { from: Size, to: Size, limit: Size, ohms: F64 }

// A line whose limit is zero is a route with no wire on it, and is no part of the circuit.
pub fn Line.is_strung(self) -> Bool { @limit > 0 }

pub data Grid { junctions: List<Junction>, lines: List<Line> }
  where lines.all(line => line.from < junctions.size and line.to < junctions.size)

pub fn to_megawatts(watts: Int) -> F64 { F64(watts) / F64(megawatt) }
