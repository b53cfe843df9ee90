fn is_valid(radars: Str) -> Bool {
  json.try_decode<Network>("\{\"radars\": [{radars}]}") is not none
}

const hill = `{"name": "hill", "east": -2000, "north": 0, "period": 4.8}`

expect json.decode<Radar>(hill) == Radar { name: "hill", east: -2000.0, north: 0.0, period: 4.8s }

test "a network needs radars with names of their own" {
  expect is_valid(hill)
  expect is_valid("{hill}, {hill.replace("hill", "coast-2")}")
  expect not is_valid("")
  expect not is_valid("{hill}, {hill}")
  expect not is_valid(hill.replace("hill", each("", "two words")))
}

test "a radar's numbers have to be in range" {
  expect not is_valid(hill.replace("4.8", each("0", "-4", "61")))
  expect not is_valid(hill.replace("-2000", "1e30"))
  expect not is_valid(hill.replace("}", each(`, "range_error": 0}`, `, "bearing_error": -1}`)))
}
