// Hits that are spread over the 40 feet above `base`.
fn deck(base: Feet, count: Size) -> List<Sample<Echo>> {
  List.filled_by(count, i => Sample.good(Echo.hit(base + i % 40)))
}

fn gaps(count: Size) -> List<Sample<Echo>> { List.filled(count, Sample.good(Echo.nothing)) }

test "each deck is a layer, whose cover includes those below it" {
  sky = layers(deck(9000, 45) + deck(800, 15) + gaps(30) + deck(2500, 30)) else []
  expect sky == [
    Layer { base: 800, cover: 1 },
    Layer { base: 2500, cover: 3 },
    Layer { base: 9000, cover: 6 },
  ]
  expect ceiling(sky) == 9000 and ceiling(sky[..2]) is none
}

test "decks that are close for their height are one layer" {
  expect layers(deck(10_000, 70) + deck(10_500, 50)) == [Layer { base: 10_000, cover: 8 }]
  expect layers(deck(500, 60) + deck(1000, 60))
    == [Layer { base: 500, cover: 4 }, Layer { base: 1000, cover: 8 }]
}

test "a gap splits two layers once it's over 100 feet and over a tenth of the lower's height" {
  (lower, gap) = each((500, 100), (5000, 500))
  expect cluster(List.filled(5, lower) + List.filled(5, lower + gap), 120).size == 1
  expect cluster(List.filled(5, lower) + List.filled(5, lower + gap + 1), 120).size == 2
}

test "a few hits between two decks don't hide one in the other" {
  between = deck(1000, 2) + deck(1100, 2)
  expect layers(deck(900, 54) + between + deck(1200, 62))
    == [Layer { base: 900, cover: 4 }, Layer { base: 1200, cover: 8 }]
  expect layers(deck(900, 62) + between + deck(1200, 54))
    == [Layer { base: 900, cover: 4 }, Layer { base: 1200, cover: 8 }]
}

test "a base is rounded to the nearest hundred feet" {
  expect layers(deck(280, 120)) == [Layer { base: 300, cover: 8 }]
  expect layers(deck(220, 120)) == [Layer { base: 200, cover: 8 }]
}

test "birds neither make a layer nor lower one" {
  expect layers(deck(200, 4) + gaps(116)) == []
  expect layers(deck(200, 4) + deck(3000, 116)) == [Layer { base: 3000, cover: 8 }]
  expect layers(deck(200, 5) + gaps(115)) == [Layer { base: 200, cover: 1 }]
}

test "cover is a share of the good samples, and too few aren't a clear sky" {
  silent = List.filled(30, Sample<Echo>.rejected(:silent))
  expect layers(deck(3000, 90) + silent) == [Layer { base: 3000, cover: 8 }]
  expect layers(gaps(89) + silent) is none
}

type Height = Int where 0 <= it <= max_range

test "going up, bases rise and cover never shrinks" (heights: [Height; 60]) {
  sky = cluster(heights.sorted(), 120)
  for at in 1..sky.size {
    expect sky[at - 1].base < sky[at].base and sky[at - 1].cover <= sky[at].cover
  }

  expect sky.last()?.cover == 4
}
