// Streams in which a kind moves all at once, within the limit that README.md gives.

import humps { Fitter }
import random { Rng }
import ./helpers/kinds { Kind, between, draw_apart, kind }
import ./helpers/rolls { Service }
import ./helpers/streams { count_passes, expect_centers, feed, id_of, ids, lists_only, settle }

test "a small slow path that moves leaves no hump where it was" {
  (slow_percent, rise) = each((2, 310.0), (3, 105.0))
  var service = Service { seed: each(1..=10), slow_percent }
  service.run_until(6000)
  [fast, _] = ids(service.fitter) else panic("there are two humps")

  service.drift = rise
  service.run_until(11_000)
  expect_centers(service.fitter, [(11.5, 12.5), (75.0 + rise, 105.0 + rise)])
  expect ids(service.fitter)[0] == fast
}

// Whether only the real kinds are listed, 5,000 readings after the last kind moves to `center`.
fn follows(edit rng: Rng, take kinds: List<Kind>, center: F64) -> Bool {
  var fitter = Fitter.new(1.0)
  feed(edit fitter, edit rng, kinds, 4000 + rng.below(256))
  kinds[kinds.size - 1].center = center
  feed(edit fitter, edit rng, kinds, 5000)
  lists_only(fitter, kinds)
}

// A place from 1 to 1,000 spreads from the last kind, where it would be five from all the others.
fn draw_place(edit rng: Rng, kinds: [Kind]) -> F64 {
  others = kinds[..kinds.size - 1]
  moving = kinds[kinds.size - 1]
  loop {
    gap = between(edit rng, 1.0, 1000.0) * moving.spread
    center = if rng.chance(0.5) { moving.center + gap } else { moving.center - gap }
    if others.all(one => (center - one.center).abs() >= 5.0 * max(one.spread, moving.spread)) {
      return center
    }
  }
}

test "a small slow path leaves no hump behind in 95 of 100 streams" {
  set_time_limit(120s)
  share = each(0.02, 0.03)
  center = each(195.0, 400.0)
  kinds = [kind(12.0, 2.0, 1.0 - share), kind(90.0, 15.0, share)]
  expect count_passes(1, (edit rng) => follows(edit rng, kinds, center)) >= 95
}

test "a rare kind leaves no hump behind, whichever hump is nearest to it before and after" {
  set_time_limit(120s)
  kinds: List<Kind> = each(
    [kind(12.0, 2.0, 0.98), kind(22.0, 2.0, 0.02)],
    [kind(90.0, 15.0, 0.98), kind(12.0, 2.0, 0.02)],
    [kind(12.0, 2.0, 0.96), kind(90.0, 15.0, 0.02), kind(200.0, 15.0, 0.02)],
  )

  followed = count_passes(2, (edit rng) => {
    center = draw_place(edit rng, kinds)
    follows(edit rng, kinds, center)
  })

  expect followed >= 95
}

test "no kind leaves a hump behind, whatever the kinds, which of them moves and how far" {
  set_time_limit(120s)
  followed = count_passes(each(0..2), (edit rng) => {
    size = 2 + rng.below(4)
    var kinds = draw_apart(edit rng, size)
    rng.shuffle(edit kinds)
    center = draw_place(edit rng, kinds)
    follows(edit rng, kinds, center)
  })

  expect followed >= 95
}

test "a common kind that moves by three spreads is still one hump" {
  var rng = random.new(each(0..30))
  expect follows(edit rng, [kind(90.0, 15.0, 0.02), kind(12.0, 2.0, 0.98)], 6.0)
}

test "a common kind that moves a few spreads is one hump, and a rare one keeps its identifier" {
  set_time_limit(120s)
  rare = kind(each(5.0, 40.0), 1.0, 0.02)
  (least, most) = each((2.5, 3.5), (3.5, 5.0))
  followed = count_passes(3, (edit rng) => {
    var fitter = Fitter.new(0.1), kinds = [kind(0.0, 1.0, 0.98), rare]
    _ = try settle(edit fitter, edit rng, kinds)
    before = id_of(fitter, rare)
    kinds[0].center = -between(edit rng, least, most)
    feed(edit fitter, edit rng, kinds, 5000)
    lists_only(fitter, kinds) and id_of(fitter, rare) == before
  })

  expect followed >= 95
}
