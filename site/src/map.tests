fn any_layout(seed: u8) -> Layout {
  var rng = random.new(seed)
  Layout(edit rng)
}

test "houses stand inside the town, apart from each other and clear of the river" {
  layout = any_layout(each(1, 2, 3))
  for id, house in layout.houses {
    expect 4 < house.at.x < width - 4 and house.knot().y > 0 and house.foothold(1, 2).y < height
    expect (house.at.x - river_x(house.at.y)).abs() > 10
    expect layout.house_near(house.middle() + vec2(house.half_width, 0), 5) == id
  }
}

test "no house is near a point outside the town" {
  expect any_layout(1).house_near(vec2(-20, 50), 8) is none
}

test "coats hang inside the attic, however many there are" {
  house = any_layout(1).houses[0]
  count = each(1, 3, 40)
  for rank in 0..count {
    expect (house.hook(rank, count).x - house.at.x).abs() < house.half_width * 0.55
  }
}
