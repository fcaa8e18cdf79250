test "with no mice she hears only gusts, and with no wind either she hears nothing" {
  gust_percent = each(0, 10)
  var hunt = Hunt { runs: [], animals: [], wind: Wind.new(gust_percent, random.new(1)) }, count = 0
  for _ in 0..200 {
    hunt.act(:wait)
    expect hunt.rustles().all(rustle => hunt.wind.covers(rustle.cell))
    count += hunt.rustles().size
  }

  expect (count > 0) == (gust_percent > 0)
}

test "she sees a mouse only beside her, or near her target from the air" {
  var hunt = lone_mouse(1)
  mouse = hunt.mouse_in(0)
  glimpse = Glimpse { cell: mouse, species: :mouse }
  side = if mouse.x < 10 { 1 } else { -1 }
  for away in 0..=3 {
    cell = Cell { x: mouse.x + side * away, y: mouse.y }
    expect Hunt { ..hunt, serval: cell }.glimpses().has(glimpse) == (away <= 1)
    expect Hunt { ..hunt, landing: cell }.glimpses().has(glimpse) == (away <= 2)
  }
}

test "she sees a cane rat as she does a mouse, and can tell them apart" {
  hunt = staged([(:cane_rat, at(4, 4)), (:mouse, at(4, 5))], den)
  both: List<Glimpse> = [
    Glimpse { cell: at(4, 4), species: :cane_rat },
    Glimpse { cell: at(4, 5), species: :mouse },
  ]
  for x in 4..=7 {
    (standing, leaping) = (Hunt { ..hunt, serval: at(x, 4) }, Hunt { ..hunt, landing: at(x, 4) })
    expect standing.glimpses() == if x <= 5 { both } else { [] }
    expect leaping.glimpses() == if x <= 6 { both } else { [] }
  }
}
