// What a town pays, and is paid. A unit is one megawatt-hour.

pub const tariff = 70
pub const compensation_per_unit = 200
pub const watt_hours_per_unit = 1_000_000

pub type Bill { pub readonly units: Size, pub readonly dollars: Size }
  claim @dollars == @units * 70

pub fn Bill.for_energy(watt_hours: Size) -> Bill {
  // Every whole unit is billed, and a part of one never is.
  claim result.units * 1_000_000 <= watt_hours < (result.units + 1) * 1_000_000

  units = watt_hours / watt_hours_per_unit
  Bill { units, dollars: units * tariff }
}
