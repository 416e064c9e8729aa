// The three gases of dry air, and how gas flows through a valve.

// One number for each of nitrogen, oxygen and argon, such as its moles.
pub type PerGas = [F64; 3]

pub const nitrogen = 0
pub const oxygen = 1
pub const argon = 2

// Zeolite holds argon about as weakly as oxygen, which is why no timing gets much past 95%.
pub const air: PerGas = [0.7812, 0.2095, 0.0093]

const litre_bars_per_mole_kelvin = 0.08314462618
const normal_litres_per_mole = 22.41397
const normal_air_kg_per_m3 = 1.293

pub fn for_each_gas(f: fn(Int) -> F64) -> PerGas { [f(nitrogen), f(oxygen), f(argon)] }
pub fn total(amounts: PerGas) -> F64 { amounts[0] + amounts[1] + amounts[2] }
pub fn plus(a: PerGas, b: PerGas) -> PerGas { [a[0] + b[0], a[1] + b[1], a[2] + b[2]] }
pub fn scaled(a: PerGas, by: F64) -> PerGas { [a[0] * by, a[1] * by, a[2] * by] }
pub fn oxygen_share(amounts: PerGas) -> F64 { amounts[oxygen] / total(amounts) }

pub fn kelvin(celsius: F64) -> F64 { celsius + 273.15 }

pub fn moles_per_bar(litres: F64, kelvin: F64) -> F64 {
  litres / (litre_bars_per_mole_kelvin * kelvin)
}

pub fn moles_per_second(normal_l_per_min: F64) -> F64 {
  normal_l_per_min / 60.0 / normal_litres_per_mole
}

// A valve passes `coefficient * sqrt(drop * downstream pressure)` moles a second, and is choked
// once the drop is half of the upstream pressure.
pub type Valve { coefficient: F64 }

pub const shut = Valve { coefficient: 0.0 }

// This is the valve makers' formula for gases, with air's density for every mixture.
pub fn Valve.of_kv(kv: F64, kelvin: F64) -> Valve {
  normal_m3_per_hour = 514.0 * kv / (normal_air_kg_per_m3 * kelvin).sqrt()
  Valve { coefficient: moles_per_second(normal_m3_per_hour * 1000.0 / 60.0) }
}

// Without this, the square root would make the conductance infinite at equal pressures.
const least_drop_bar = 0.001

// Returns the moles a second that pass for each bar of difference, at these absolute pressures.
pub fn Valve.conductance(self, a: F64, b: F64) -> F64 {
  upstream = max(a, b)
  drop = (a - b).abs() + least_drop_bar
  useful_drop = min(drop, upstream / 2.0)
  @coefficient * (useful_drop * (upstream - useful_drop)).sqrt() / drop
}
