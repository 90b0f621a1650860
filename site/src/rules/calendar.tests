expect Period.all.sum(period => period.hours) == 24

test "each event does what the almanac says" {
  expect event_in(7) == Event.drought and output(:dam, 7, :day) == 7_200_000
  expect output(:dam, 8, :day) == 12_000_000
  expect event_in(11) == Event.winter and demand(:alderby, 1000, 11, :evening) == 1_500_000
  expect event_in(smelter_year) == Event.smelter
  expect [14, 15, 30].map(year => demand(:slatewell, 0, year, :night))
    == [0, 15_000_000, 15_000_000]
  expect event_in(18) == Event.strike and fuel_price(:coal, 18) == 70 and fuel_price(:gas, 18) == 55
  expect event_in(21) == Event.calm and output(:wind, 21, :evening) == 1_200_000
}

test "sun and wind follow the hours" {
  expect Period.all.map(period => output(:solar, 1, period)) == [8_000_000, 1_000_000, 0]
  expect Period.all.map(period => output(:wind, 1, period)) == [5_400_000, 4_800_000, 8_400_000]
}
