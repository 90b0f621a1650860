// The places in the valley, and the routes between them that a line may take.
import ./catalog { Plant, Wire }

// A town starts with `people`, and gains `growth` percent in a year when it's fully lit.
pub table Place | title: Str   | plant: Plant? | people: Size | growth: Size {
  heron_dam     | "Heron Dam"  | some(:dam)    | 0            | 0
  high_fold     | "High Fold"  | some(:diesel) | 1_000        | 4
  raven_pass    | "Raven Pass" | none          | 0            | 0
  gale_moor     | "Gale Moor"  | some(:wind)   | 0            | 0
  alderby       | "Alderby"    | some(:diesel) | 2_400        | 5
  millbeck      | "Millbeck"   | some(:diesel) | 3_000        | 5
  slatewell     | "Slatewell"  | some(:diesel) | 3_200        | 5
  far_falls     | "Far Falls"  | some(:falls)  | 0            | 0
  thornby       | "Thornby"    | some(:diesel) | 1_800        | 4
  kingsmead     | "Kingsmead"  | some(:diesel) | 7_000        | 5
  crossways     | "Crossways"  | none          | 0            | 0
  blackseam     | "Blackseam"  | some(:coal)   | 0            | 0
  sunny_bank    | "Sunny Bank" | some(:solar)  | 0            | 0
  barley_end    | "Barley End" | some(:diesel) | 2_200        | 5
  saltmouth     | "Saltmouth"  | some(:diesel) | 12_000       | 6
  gull_point    | "Gull Point" | some(:gas)    | 0            | 0
}

pub fn Place.is_town(self) -> Bool { @people > 0 }

pub const towns: List<Place> = Place.all.filter(place => place.is_town())

pub proof fn towns_are_listed_once(place: Place) {
  claim towns.count(town => town == place) == if place.is_town() { 1 } else { 0 }
}

pub table Route       | from: Place | to: Place   | km: Size {
  heron_fold          | :heron_dam  | :high_fold  | 20
  heron_alderby       | :heron_dam  | :alderby    | 12
  heron_thornby       | :heron_dam  | :thornby    | 22
  fold_raven          | :high_fold  | :raven_pass | 24
  fold_alderby        | :high_fold  | :alderby    | 14
  fold_millbeck       | :high_fold  | :millbeck   | 15
  raven_gale          | :raven_pass | :gale_moor  | 26
  raven_millbeck      | :raven_pass | :millbeck   | 17
  raven_slatewell     | :raven_pass | :slatewell  | 16
  gale_slatewell      | :gale_moor  | :slatewell  | 20
  gale_falls          | :gale_moor  | :far_falls  | 16
  alderby_millbeck    | :alderby    | :millbeck   | 18
  alderby_thornby     | :alderby    | :thornby    | 15
  alderby_kingsmead   | :alderby    | :kingsmead  | 14
  millbeck_slatewell  | :millbeck   | :slatewell  | 21
  millbeck_kingsmead  | :millbeck   | :kingsmead  | 14
  millbeck_crossways  | :millbeck   | :crossways  | 14
  slatewell_falls     | :slatewell  | :far_falls  | 25
  slatewell_crossways | :slatewell  | :crossways  | 15
  slatewell_blackseam | :slatewell  | :blackseam  | 15
  falls_blackseam     | :far_falls  | :blackseam  | 19
  thornby_kingsmead   | :thornby    | :kingsmead  | 21
  thornby_sunny       | :thornby    | :sunny_bank | 14
  kingsmead_crossways | :kingsmead  | :crossways  | 19
  kingsmead_sunny     | :kingsmead  | :sunny_bank | 15
  kingsmead_barley    | :kingsmead  | :barley_end | 14
  crossways_blackseam | :crossways  | :blackseam  | 20
  crossways_saltmouth | :crossways  | :saltmouth  | 15
  blackseam_gull      | :blackseam  | :gull_point | 14
  barley_saltmouth    | :barley_end | :saltmouth  | 20
  saltmouth_gull      | :saltmouth  | :gull_point | 18
}

pub fn Route.title(self) -> Text { "{@from.title} – {@to.title}" }
pub fn Route.ohms(self, wire: Wire) -> F64 { F64(@km) * wire.ohms_per_km }
pub fn Route.touches(self, place: Place) -> Bool { @from == place or @to == place }

pub fn Route.far_end(self, place: Place) -> Place {
  if @from == place { @to } else { @from }
}
