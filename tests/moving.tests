// Streams in which a kind moves, all at once or in a few steps.

import humps { Fitter }
import random { Rng }
import ./helpers/kinds { Kind, between, draw_apart, kind }
import ./helpers/paths { Path, draw_paths, spreads_apart }
import ./helpers/rolls { Service }
import ./helpers/streams {
  count_passes, expect_centers, expect_humps, feed, id_of, ids, lists_only, long_tailed_fitter,
  settle,
}

test "a small slow path that moves leaves no hump where it was" {
  (slow_percent, rise) = each((2, 310.0), (3, 105.0))
  var service = Service { seed: each(1..=10), slow_percent }
  service.run_until(6000)
  [fast, _] = ids(service.fitter) else panic("there are two humps")

  service.drift = rise
  service.run_until(11_000)
  expect_centers(service.fitter, [(11.5, 12.5), (75.0 + rise, 105.0 + rise)])
  expect ids(service.fitter)[0] == fast
}

// Whether only the real kinds are listed, 5,000 readings after the last kind moves to `center`.
fn follows(edit rng: Rng, take kinds: List<Kind>, center: F64) -> Bool {
  var fitter = Fitter.new(1.0)
  feed(edit fitter, edit rng, kinds, 4000 + rng.below(256))
  kinds[kinds.size - 1].center = center
  feed(edit fitter, edit rng, kinds, 5000)
  lists_only(fitter, kinds)
}

// A place from 1 to 1,000 spreads from the last kind, where it would be five from all the others.
fn draw_place(edit rng: Rng, kinds: [Kind]) -> F64 {
  others = kinds[..kinds.size - 1]
  moving = kinds[kinds.size - 1]
  loop {
    gap = between(edit rng, 1.0, 1000.0) * moving.spread
    center = if rng.chance(0.5) { moving.center + gap } else { moving.center - gap }
    if others.all(one => (center - one.center).abs() >= 5.0 * max(one.spread, moving.spread)) {
      return center
    }
  }
}

test "a small slow path leaves no hump behind in 95 of 100 streams" {
  set_time_limit(120s)
  share = each(0.02, 0.03)
  center = each(195.0, 400.0)
  kinds = [kind(12.0, 2.0, 1.0 - share), kind(90.0, 15.0, share)]
  expect count_passes(1, (edit rng) => follows(edit rng, kinds, center)) >= 95
}

test "a rare kind leaves no hump behind, whichever hump is nearest to it before and after" {
  set_time_limit(120s)
  kinds: List<Kind> = each(
    [kind(12.0, 2.0, 0.98), kind(22.0, 2.0, 0.02)],
    [kind(90.0, 15.0, 0.98), kind(12.0, 2.0, 0.02)],
    [kind(12.0, 2.0, 0.96), kind(90.0, 15.0, 0.02), kind(200.0, 15.0, 0.02)],
  )

  followed = count_passes(2, (edit rng) => {
    center = draw_place(edit rng, kinds)
    follows(edit rng, kinds, center)
  })

  expect followed >= 95
}

test "no kind leaves a hump behind, whatever the kinds, which of them moves and how far" {
  set_time_limit(120s)
  followed = count_passes(each(0..2), (edit rng) => {
    size = 2 + rng.below(4)
    var kinds = draw_apart(edit rng, size)
    rng.shuffle(edit kinds)
    center = draw_place(edit rng, kinds)
    follows(edit rng, kinds, center)
  })

  expect followed >= 95
}

test "a common kind that moves by three spreads is still one hump" {
  var rng = random.new(each(0..30))
  expect follows(edit rng, [kind(90.0, 15.0, 0.02), kind(12.0, 2.0, 0.98)], 6.0)
}

test "a common kind that moves a few spreads is one hump, and a rare one keeps its identifier" {
  set_time_limit(120s)
  rare = kind(each(5.0, 40.0), 1.0, 0.02)
  (least, most) = each((2.5, 3.5), (3.5, 5.0))
  followed = count_passes(3, (edit rng) => {
    var fitter = Fitter.new(0.1), kinds = [kind(0.0, 1.0, 0.98), rare]
    _ = try settle(edit fitter, edit rng, kinds)
    before = id_of(fitter, rare)
    kinds[0].center = -between(edit rng, least, most)
    feed(edit fitter, edit rng, kinds, 5000)
    lists_only(fitter, kinds) and id_of(fitter, rare) == before
  })

  expect followed >= 95
}

test "a rare hump that moves away from a close neighbor leaves no hump behind" {
  set_time_limit(120s)
  moving = List.filled_by(10, step => (70.0 + 30.0 * F64(step), 100))
  seeds = List.filled_by(100, seed => seed)
  followed = seeds.count(seed => {
    var fitter = Fitter.new(1.0), rng = random.new(seed)
    for (center, count) in [(40.0, 3000)] + moving + [(340.0, 5000)] {
      feed(edit fitter, edit rng, [kind(12.0, 2.0, 0.975), kind(center, 15.0, 0.025)], count)
    }

    fitter.humps().size == 2 and fitter.humps()[1].center.is_near(340.0, 15.0)
  })

  expect followed >= 95
}

test "a small hump that moves leaves no hump behind, whatever its width, its place and its speed" {
  set_time_limit(120s)
  followed = count_passes(each(0..2), (edit rng) => {
    share = between(edit rng, 0.02, 0.06)
    spread = between(edit rng, 1.0, 20.0)
    start = max(6.0, between(edit rng, 1.0, 8.0) * spread)
    move = between(edit rng, 10.0, 30.0) * spread
    steps = 1 + rng.below(20)

    var fitter = Fitter.new(0.1), kinds = [kind(0.0, 1.0, 1.0 - share), kind(start, spread, share)]
    feed(edit fitter, edit rng, kinds, 3000)
    for _ in 0..steps {
      kinds[1].center += move / F64(steps)
      feed(edit fitter, edit rng, kinds, 100)
    }

    feed(edit fitter, edit rng, kinds, 3000)
    fitter.humps().size == 2
  })

  expect followed >= 95
}

test "with a limit of one, a repeated value that changes is followed, however low the floor" {
  var fitter = Fitter.new(1e-50, limit: 1), rng = random.new(1)
  feed(edit fitter, edit rng, [kind(5.0, 0.0)], 2000)
  feed(edit fitter, edit rng, [kind(6.0, 0.0)], 1000)
  expect_humps(fitter, [kind(6.0, 0.0)])
}

test "readings that leave a repeated value are followed, however far they go and however many" {
  set_time_limit(120s)
  floor = each(1e-50, 1e-9, 1.0)
  (from, to) = each((0.0, 1e99), (5.0, 600.0), (1e100, -1e99), (-1e17, 0.0))
  (limit, share) = each((1, 1.0), (2, 1.0), (5, 1.0), (5, 0.5), (5, 0.05))
  moved = kind(to, each(0.0, 0.01) * to.abs(), share)
  after = [kind(from, 0.0, 1.0 - share), moved].filter(one => one.share > 0.0)

  var fitter = Fitter.new(floor, limit), rng = random.new(1)
  feed(edit fitter, edit rng, [kind(from, 0.0)], each(1024, 1100))
  feed(edit fitter, edit rng, after, 2000)
  expect_humps(fitter, after.sorted_by(one => one.center))
}

// The first path, 1 to 40 spreads from where it was, and at least five from the others.
fn draw_move(edit rng: Rng, paths: [Path]) -> Path {
  loop {
    factor = (between(edit rng, 1.0, 40.0) * paths[0].on_scale().spread).exp()
    median = if rng.chance(0.5) { paths[0].median * factor } else { paths[0].median / factor }
    moved = Path { ..paths[0], median }
    is_one_hump = moved.width <= 0.4 or median >= 50.0
    if is_one_hump and paths[1..].all(other => spreads_apart(other, moved) >= 5.0) { return moved }
  }
}

test "a long-tailed path that moves leaves no hump behind" {
  set_time_limit(120s)
  followed = count_passes(3, (edit rng) => {
    var fitter = long_tailed_fitter(), paths = draw_paths(edit rng, 3, 5.0)
    rng.shuffle(edit paths)
    feed(edit fitter, edit rng, paths, 4000 + rng.below(256))
    paths[0] = draw_move(edit rng, paths)
    feed(edit fitter, edit rng, paths, 5000)
    lists_only(fitter, paths)
  })

  expect followed >= 95
}
