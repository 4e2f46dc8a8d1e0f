import ./layout { Layout }

test "each sample is inside the picture, and its detours come back to their valves" (
  sample: Sample,
) {
  layout = Layout.of(sample.horn(), 0)
  for station in layout.tube {
    expect 50.0 < station.at.x < 950.0 and 50.0 < station.at.y < 450.0
  }

  for detour in layout.detours {
    expect detour[0].at.distance_to(detour[detour.size - 1].at) < 15.0
  }
}

test "only the hunting horn, which is all curves, has no slide" {
  expect Sample.all.filter(sample => sample.horn().slide is none) == [:hunting_horn]
}
