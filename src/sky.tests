// Hits that are spread over the 40 feet above `base`.
fn deck(base: Feet, count: Size) -> List<Sample<Echo>> {
  List.filled_by(count, i => Sample.good(Echo.hit(base + i % 40)))
}

fn gaps(count: Size) -> List<Sample<Echo>> { List.filled(count, Sample.good(Echo.nothing)) }

test "each deck is a layer, whose cover includes those below it" {
  sky = layers(deck(9000, 45) + deck(800, 15) + gaps(30) + deck(2500, 30)) else []
  expect sky == [
    Layer { base: 800, cover: 1 },
    Layer { base: 2500, cover: 3 },
    Layer { base: 9000, cover: 6 },
  ]
  expect ceiling(sky) == 9000 and ceiling(sky[..2]) is none
}

test "decks that are close for their height are one layer" {
  expect layers(deck(10_000, 70) + deck(10_500, 50)) == [Layer { base: 10_000, cover: 8 }]
  expect layers(deck(500, 60) + deck(1000, 60))
    == [Layer { base: 500, cover: 4 }, Layer { base: 1000, cover: 8 }]
}

test "a gap splits two layers once it's over 100 feet and over a tenth of the lower's height" {
  (lower, gap) = each((500, 100), (5000, 500))
  expect cluster(List.filled(5, lower) + List.filled(5, lower + gap), 120).size == 1
  expect cluster(List.filled(5, lower) + List.filled(5, lower + gap + 1), 120).size == 2
}

test "a few hits between two decks don't hide one in the other" {
  between = deck(1000, 2) + deck(1100, 2)
  expect layers(deck(900, 54) + between + deck(1200, 62))
    == [Layer { base: 900, cover: 4 }, Layer { base: 1200, cover: 8 }]
  expect layers(deck(900, 62) + between + deck(1200, 54))
    == [Layer { base: 900, cover: 4 }, Layer { base: 1200, cover: 8 }]
}

test "groups whose bases round alike are one layer" {
  chain = List.filled_by(8, i => if i < 2 { 770 + 40 * i } else { 850 }) + List.filled(30, 910)
  expect cluster(chain, 120) == [Layer { base: 900, cover: 3 }]
}

test "a base is rounded to the nearest hundred feet" {
  expect layers(deck(280, 120)) == [Layer { base: 300, cover: 8 }]
  expect layers(deck(220, 120)) == [Layer { base: 200, cover: 8 }]
}

test "birds neither make a layer nor lower one" {
  expect layers(deck(200, 4) + gaps(116)) == []
  expect layers(deck(200, 4) + deck(3000, 116)) == [Layer { base: 3000, cover: 8 }]
  expect layers(deck(200, 5) + gaps(115)) == [Layer { base: 200, cover: 1 }]
}

test "cover is a share of the good samples, and too few aren't a clear sky" {
  silent = List.filled(30, Sample<Echo>.rejected(:silent))
  expect layers(deck(3000, 90) + silent) == [Layer { base: 3000, cover: 8 }]
  expect layers(gaps(89) + silent) is none
}

type Height = Int where 0 <= it <= max_range

test "going up, bases rise and cover never shrinks" (heights: [Height; 60]) {
  sky = cluster(heights.sorted(), 120)
  for at in 1..sky.size {
    expect sky[at - 1].base < sky[at].base and sky[at - 1].cover <= sky[at].cover
  }

  expect sky.last()?.cover == 4
}

// Some hits at one height, which is `rise` feet above the hits before them.
type Rise = Int where 0 <= it <= 150
type HitCount = Int where 1 <= it <= 30
data Patch { rise: Rise, hits: HitCount }

// How far a hit may be from its layer's base, which is rounded by up to 50 feet.
fn leeway(height: Feet) -> Feet { max(100, (height + 50) / 10) + 50 }

test "at every height, the layers tell how much of the sky is covered below it" (
  patches: [Patch; 12],
) {
  (lowest, stretch) = each((100, 1), (800, 1), (800, 2), (5000, 5))
  var heights = List<Feet>(), top = lowest
  for patch in patches {
    top += patch.rise * stretch
    heights += List.filled(patch.hits, top)
  }

  heights.truncate(120)
  hits = heights.map(height => Sample.good(Echo.hit(height)))
  sky = layers(hits + gaps(120 - hits.size)) else panic("every sample is good")

  // An eighth is 15 hits. Rounding may add or drop seven, and four strays may be misplaced.
  for height in heights {
    told = sky.last_where(layer => layer.base <= height + leeway(height))?.cover else 0
    expect 15 * told >= heights.count(other => other <= height) - 7 - 4
  }

  for layer in sky {
    below = heights.count(height => height <= layer.base + leeway(layer.base))
    expect layer.cover == 1 or 15 * layer.cover <= below + 7 + 4
  }

  for at in 1..sky.size { expect sky[at - 1].base < sky[at].base }
}
