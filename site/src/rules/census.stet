// How many people live in each town.
import ./valley { Place }

pub type Census = Map<Place, Size>

pub fn first_census() -> Census {
  claim lists_the_towns(result)
  claim every town in valley.towns { result.get(town) == town.people }

  Map.of(valley.towns, town => (town, town.people))
}

pub spec fn lists_the_towns(census: Census) -> Bool {
  every place: Place { census.has(place) == place.is_town() }
}
