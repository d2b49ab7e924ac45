import random

fn settled(seed: u64) -> Chart {
  var rng = random.new(seed)
  settle(edit rng)
}

test "a valley has one of each landmark, on the sheet and with room around it" (seed: u64) {
  valley = settled(seed)
  expect valley.has_one_of_each()
  for i, site in valley.sites {
    expect site.place.is_on_sheet(site_margin)
    expect valley.sites[..i].all(other => site.place.paces_to(other.place) >= site_spacing)
  }
}

test "every route crosses the whole sheet" (seed: u64) {
  for route in settled(seed).routes {
    expect not route.path[0].is_on_sheet() and not route.path[route.path.size - 1].is_on_sheet()
    expect route.path.count(point => point.is_on_sheet()) > 40
  }
}

test "the watermill stands by the brook" (seed: u64) {
  valley = settled(seed)
  mill = valley.places_of(:watermill)[0]
  expect valley.routes.any(route => route.kind is :brook and mill.is_near_path(18, route.path))
}

expect settled(7) == settled(7) and settled(7) != settled(8)
