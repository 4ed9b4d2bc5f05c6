// Streams in which a new kind of reading arrives beside the old ones.

import humps { Fitter }
import random { Rng }
import ./helpers/kinds { Kind, between, fast_and, kind }
import ./helpers/paths { Path, draw_paths, path }
import ./helpers/rolls { Incident, Service, roll_kind_and_bell, roll_paths, with_slow_path }
import ./helpers/streams {
  count_passes, expect_centers, expect_humps, feed, id_of, ids, ids_of, long_tailed_fitter, settle,
}

// Whether, 3,000 readings after the newcomer arrives, each old kind has the identifier that it had
// and the newcomer has a fresh one. It's none if the old kinds never had identifiers to keep.
fn keeps_identifiers(take fitter: Fitter, edit rng: Rng, kinds: [Kind], newcomer: Kind) -> Bool? {
  before = try settle(edit fitter, edit rng, kinds)
  thinned = kinds.map(one => Kind { ..one, share: one.share * (1.0 - newcomer.share) })
  feed(edit fitter, edit rng, thinned + [newcomer], 3000)
  ids_of(fitter, kinds) == before.ids and (id_of(fitter, newcomer) else 0) > before.highest_id
}

// Of 100 streams whose old kinds were listed, how many keep their identifiers.
fn count_kept(seed: Int, stream: fn(edit Rng) -> (List<Kind>, Kind)) -> Int {
  count_passes(seed, (edit rng) => {
    (kinds, newcomer) = stream(edit rng)
    keeps_identifiers(Fitter.new(1.0), edit rng, kinds, newcomer)
  })
}

test "a slow path keeps its identifier when a newcomer takes half of the readings" {
  set_time_limit(120s)
  newcomer = each(kind(200.0, 15.0, 0.5), kind(500.0, 50.0, 0.5), kind(3000.0, 0.0, 0.5))
  kinds = fast_and(90.0, 15.0, each(0.05, 0.02))
  expect count_kept(1, _ => (kinds, newcomer)) >= 95
}

test "the rarest hump keeps its identifier from the closest newcomer, whatever its share" {
  set_time_limit(120s)
  newcomer = kind(180.0, 15.0, each(0.5, 0.1, 0.02))
  expect count_kept(2, _ => (fast_and(90.0, 15.0, 0.02), newcomer)) >= 95
}

test "small humps aren't merged to make a curve for the newcomer, while there's room" {
  set_time_limit(120s)
  small = [kind(300.0, 7.0, 0.04), kind(430.0, 16.0, 0.04), kind(550.0, 6.0, 0.03)]
  newcomer = kind(100.0, 14.0, each(0.45, 0.1))
  expect count_kept(3, _ => ([kind(200.0, 8.0, 0.89)] + small, newcomer)) >= 95
}

test "humps that are four spreads apart don't give up a curve to a far newcomer" {
  set_time_limit(120s)
  (share, newcomer) = each((0.05, 0.5), (0.2, 0.5), (0.2, 0.05))
  kinds = [kind(12.0, 2.0, 1.0 - 2.0 * share), kind(90.0, 15.0, share), kind(150.0, 15.0, share)]
  expect count_kept(4, _ => (kinds, kind(500.0, 50.0, newcomer))) >= 95
}

// Two to four old kinds and a newcomer, in any order. Each lies beyond the one before it by 6 to 9
// of the widest spread so far, and a few are a single value. All but one of the old kinds are
// small.
fn draw_kinds(edit rng: Rng) -> (List<Kind>, Kind) {
  var kinds = List<Kind>(), center = 0.0, widest = 1.0
  for _ in 0..3 + rng.below(3) {
    spread = if rng.chance(0.1) { 0.0 } else { between(edit rng, 5.0, 20.0) }
    widest = max(widest, spread)
    center += between(edit rng, 6.0, 9.0) * widest
    kinds.push(kind(center, spread, between(edit rng, 0.02, 0.06)))
  }

  rng.shuffle(edit kinds)
  first = kinds.remove(0)
  kinds[0].share = 1.0 - kinds[1..].sum(one => one.share)
  (kinds, Kind { ..first, share: between(edit rng, 0.02, 0.5) })
}

test "every hump keeps its identifier, whatever the kinds and wherever the newcomer is" {
  set_time_limit(120s)
  expect count_kept(each(0..3), draw_kinds) >= 95
}

test "a slow path that moved long ago keeps its identifier from a newcomer in its old place" {
  var fitter = Fitter.new(1.0), rng = random.new(each(0..3))
  moving = List.filled_by(9, step => (90.0 + 40.0 * F64(step), 100))
  for (center, count) in [(50.0, 4000)] + moving + [(450.0, 8000)] {
    feed(edit fitter, edit rng, [kind(12.0, 2.0, 0.92), kind(center, 20.0, 0.08)], count)
  }

  [fast, slow] = ids(fitter) else panic("there are two humps")
  after = [kind(12.0, 2.0, 0.72), kind(60.0, 5.0, 0.2), kind(450.0, 20.0, 0.08)]
  feed(edit fitter, edit rng, after, 3000)
  expect_humps(fitter, after)
  expect ids(fitter)[0] == fast and ids(fitter)[2] == slow
}

test "a hump keeps its identifier from a newcomer, wherever it used to be and however it left" {
  set_time_limit(120s)
  kept = count_passes(1, (edit rng) => {
    share = between(edit rng, 0.02, 0.2)
    spread = between(edit rng, 4.0, 40.0)
    start = max(12.0, between(edit rng, 1.0, 8.0) * spread)
    move = between(edit rng, 10.0, 30.0) * spread
    steps = 1 + rng.below(20)

    var fitter = Fitter.new(1.0), kinds = [kind(0.0, 2.0, 1.0 - share), kind(start, spread, share)]
    feed(edit fitter, edit rng, kinds, 3000)
    for _ in 0..steps {
      kinds[1].center += move / F64(steps)
      feed(edit fitter, edit rng, kinds, 100)
    }

    feed(edit fitter, edit rng, kinds, 2000)
    newcomer = kind(start, 2.0, between(edit rng, 0.02, 0.5))
    keeps_identifiers(fitter, edit rng, kinds, newcomer) == true
  })

  expect kept >= 95
}

test "two rare humps both keep their identifiers when a newcomer takes half of the readings" {
  kinds = [kind(12.0, 2.0, 0.96), kind(90.0, 15.0, 0.02), kind(200.0, 15.0, 0.02)]
  var rng = random.new(each(16, 19, 31, 35))
  expect keeps_identifiers(Fitter.new(1.0), edit rng, kinds, kind(500.0, 50.0, 0.5)) == true
}

test "the rarest humps keep their identifiers from the commonest newcomer, wherever they lie" {
  set_time_limit(120s)
  kept = count_kept(each(0..3), (edit rng) => {
    first = between(edit rng, 5.0, 7.0) * 15.0
    second = first + between(edit rng, 6.0, 8.0) * 15.0
    spread = between(edit rng, 30.0, 100.0)
    kinds = [kind(0.0, 2.0, 0.96), kind(first, 15.0, 0.02), kind(second, 15.0, 0.02)]
    (kinds, kind(second + between(edit rng, 6.0, 9.0) * spread, spread, 0.5))
  })

  expect kept >= 95
}

test "a hump that is rarer than promised usually keeps its identifier from a small newcomer" {
  set_time_limit(120s)
  kinds = [kind(12.0, 2.0, 0.793), kind(90.0, 15.0, 0.2), kind(3000.0, 0.0, 0.007)]
  expect count_kept(5, _ => (kinds, kind(400.0, 30.0, 0.05))) >= 90
}

// Adds readings of a wide kind, and of a narrow one that lies inside it and has the rest.
fn roll_inside(edit fitter: Fitter, edit seed: Int, count: Int, wide_percent: Int) {
  for _ in 0..count {
    (chosen, offset) = roll_kind_and_bell(edit seed)
    fitter.add(if chosen < wide_percent { 200.0 + 30.0 * offset } else { 210.0 + 3.0 * offset })
  }
}

test "a newcomer inside an older kind takes over its identifier, if that kind soon stops" {
  var fitter = Fitter.new(1.0), seed = 1
  roll_inside(edit fitter, edit seed, 3000, wide_percent: 100)
  [older] = ids(fitter) else panic("there is one hump")
  roll_inside(edit fitter, edit seed, 2000, wide_percent: 50)
  expect fitter.humps().size == 2
  roll_inside(edit fitter, edit seed, 3000, wide_percent: 0)
  [hump] = fitter.humps() else panic("there is one hump")
  expect hump.id == older and 209.0 <= hump.center <= 211.0 and 2.5 <= hump.spread <= 3.5
}

test "a newcomer gets a new identifier, even if it soon outnumbers its neighbor" {
  var fitter = Fitter.new(0.1), rng = random.new(each(0..5))
  share = each(0.05, 0.02)
  feed(edit fitter, edit rng, [kind(12.0, 2.0, 1.0 - share), kind(90.0, 5.0, share)], 3000)
  before = ids(fitter)
  after = [kind(12.0, 2.0, 0.5 - share), kind(90.0, 5.0, share), kind(400.0, 20.0, 0.5)]
  feed(edit fitter, edit rng, after, 3000)
  expect_humps(fitter, after)
  expect ids(fitter)[..2] == before
}

test "a small hump keeps its identifier when a common newcomer arrives six spreads away" {
  set_time_limit(120s)
  after = [kind(12.0, 2.0, 0.45), kind(90.0, 5.0, 0.05), kind(120.0, 5.0, 0.5)]
  var fitter = Fitter.new(0.1), rng = random.new(each(0..12))
  feed(edit fitter, edit rng, [kind(12.0, 2.0, 0.95), kind(90.0, 5.0, 0.05)], 3000 + rng.below(256))
  before = ids(fitter)
  feed(edit fitter, edit rng, after, 2000)
  expect fitter.humps().size == 3 and ids(fitter)[..2] == before
}

test "a rare hump usually keeps its identifier, and doesn't hold up a common newcomer" {
  before = [kind(12.0, 2.0, 0.99), kind(500.0, 20.0, 0.01)]
  after = [kind(-40.0, 3.0, 0.23), kind(12.0, 2.0, 0.762), kind(500.0, 20.0, 0.008)]
  kept = count_passes(1, streams: 40, (edit rng) => {
    var fitter = Fitter.new(0.1)
    feed(edit fitter, edit rng, before, 4000)
    rare = ids(fitter).last()
    feed(edit fitter, edit rng, after, 400)
    fitter.humps().size == 3 and ids(fitter).last() == rare
  })

  expect kept >= 30
}

test "a newcomer between two humps doesn't get them merged" {
  var fitter = Fitter.new(0.1), rng = random.new(each(0..3))
  feed(edit fitter, edit rng, [kind(12.0, 2.0, 0.8), kind(90.0, 10.0, 0.2)], each(2000, 2100))
  [fast, slow] = ids(fitter) else panic("there are two humps")
  after = [kind(12.0, 2.0, 0.3), kind(40.0, 3.0, 0.6), kind(90.0, 10.0, 0.1)]
  feed(edit fitter, edit rng, after, 4000)
  expect_humps(fitter, after)
  expect ids(fitter)[0] == fast and ids(fitter)[2] == slow
}

test "the service's rolled readings are the ones that were reported" {
  var service = Service { seed: 3, slow_percent: 5 }
  for reading in [14.8, 10.8, 12.3, 10.5] { expect service.reading(none).is_near(reading, 1e-9) }
}

test "the slow path keeps its identifier through an incident, which gets a fresh one" {
  (seed, slow_percent, incident, range) = each(
    (3, 5, Incident { base: 350.0, scale: 3.0 }, (485.0, 515.0)),
    (3, 2, Incident { base: 350.0, scale: 3.0 }, (485.0, 515.0)),
    (6, 2, Incident { base: 3000.0, scale: 0.0 }, (2999.0, 3001.0)),
    (3, 5, Incident { base: 150.0, scale: 1.0 }, (190.0, 210.0)),
  )

  var service = Service { seed, slow_percent }
  service.run_until(6000)
  before = ids(service.fitter)
  used = service.ever_listed
  expect before.size == 2

  service.run_until(9000, incident)
  expect_centers(service.fitter, [(11.5, 12.5), (80.0, 100.0), range])
  expect ids(service.fitter)[..2] == before and not used.has(ids(service.fitter)[2])
}

test "the slow path still has its identifier when the incident is over" {
  var service = Service { seed: 3, slow_percent: 5 }
  service.run_until(6000)
  before = ids(service.fitter)
  service.run_until(9000, Incident { base: 350.0, scale: 3.0 })
  service.run_until(12_000)
  expect_centers(service.fitter, [(11.5, 12.5), (80.0, 100.0)])
  expect ids(service.fitter) == before
}

test "an incident where the slow path used to be doesn't get its identifier" {
  var service = Service { seed: 1, slow_percent: 5 }
  service.run_until(6000)
  before = ids(service.fitter)
  for count in 6001..=26_000 {
    service.drift = F64(count - 6000) / 100.0
    service.run_until(count)
  }

  service.run_until(30_000)
  used = service.ever_listed
  service.run_until(33_000, Incident { base: 40.0, scale: 1.0 })
  expect_centers(service.fitter, [(11.5, 12.5), (80.0, 100.0), (280.0, 300.0)])
  after = ids(service.fitter)
  expect [after[0], after[2]] == before and not used.has(after[1])
}

test "long-tailed paths keep their identifiers from a newcomer, which gets a fresh one" {
  readings = roll_paths(9000, (number, roll) => {
    if number > 6000 and roll >= 70 {
      path(20000.0, 0.2)
    } else {
      with_slow_path(path(5.0, 0.4), 5, roll)
    }
  })

  var fitter = long_tailed_fitter(), used = Set<Int>()
  for reading in readings[..6000] {
    fitter.add(reading)
    used.extend(ids(fitter))
  }

  before = ids(fitter)
  for reading in readings[6000..] { fitter.add(reading) }
  [fast, slow, newcomer] = fitter.humps() else panic("there are three humps")
  expect [fast.id, slow.id] == before and not used.has(newcomer.id)
  expect 19_000.0 <= newcomer.center <= 21_000.0 and 0.26 <= newcomer.share <= 0.34
}

test "every long-tailed hump keeps its identifier from a newcomer, which gets a fresh one" {
  set_time_limit(120s)
  kept = count_passes(4, (edit rng) => {
    var fitter = long_tailed_fitter(), paths = draw_paths(edit rng, 4, 6.0)
    while paths.size == 1 { paths = draw_paths(edit rng, 4, 6.0) }
    newcomer = Path { ..paths.remove(1), share: between(edit rng, 0.02, 0.5) }
    paths[0].share = 1.0 - paths[1..].sum(one => one.share)
    before = (try settle(edit fitter, edit rng, paths, :close)).ids
    highest = ids(fitter).max() else panic("there are humps")

    for edit one in paths { one.share *= 1.0 - newcomer.share }
    paths.push(newcomer)
    feed(edit fitter, edit rng, paths, 3000)
    after = ids_of(fitter, paths, :close)
    after[..before.size] == before and (after[before.size] else 0) > highest
  })

  expect kept >= 95
}
