// The promises on cold starts, timeouts, moves and newcomers, for a long-tailed fitter.

import random { Rng }
import ./helpers/kinds { between, draw_wild }
import ./helpers/paths { Path, draw_paths, spreads_apart }
import ./helpers/streams { count_passes, feed, ids, ids_of, lists_only, long_tailed_fitter, settle }

test "a few slow readings at the start leave no hump" {
  set_time_limit(120s)
  recovered = count_passes(1, (edit rng) => {
    var fitter = long_tailed_fitter(), paths = draw_paths(edit rng, 3, 6.0)

    // Rare kinds may take longer than this to come into focus.
    for edit one in paths { one.share += 0.2 }
    top = paths.map(one => one.on_scale()).max_by(one => one.center) else panic("a path")
    for _ in 0..1 + rng.below(5) {
      gap = if rng.chance(0.5) { 0 } else { rng.below(100) }
      feed(edit fitter, edit rng, paths, gap)
      fitter.add((top.center + between(edit rng, 4.0, 40.0) * top.spread).exp())
    }

    feed(edit fitter, edit rng, paths, 1000)
    lists_only(fitter, paths)
  })

  expect recovered >= 95
}

test "five wild readings in every 1,000 blur no hump" {
  set_time_limit(120s)
  sharp = count_passes(2, (edit rng) => {
    var fitter = long_tailed_fitter(), paths = draw_paths(edit rng, 3, 6.0)
    before = (try settle(edit fitter, edit rng, paths, :close)).ids
    kinds = paths.map(one => one.on_scale())
    step = [1, 40, 200][rng.below(3)]
    for number in 1..=15 {
      fitter.add(draw_wild(edit rng, kinds, 100.0, lowest: 0.0).exp() - 1.0)
      if ids_of(fitter, paths, :sharp) != before { return false }
      feed(edit fitter, edit rng, paths, if number % 5 == 0 { 999 - 4 * step } else { step - 1 })
    }

    true
  })

  expect sharp >= 95
}

// The first path, 1 to 40 spreads from where it was, and at least five from the others.
fn draw_move(edit rng: Rng, paths: [Path]) -> Path {
  loop {
    factor = (between(edit rng, 1.0, 40.0) * paths[0].on_scale().spread).exp()
    median = if rng.chance(0.5) { paths[0].median * factor } else { paths[0].median / factor }
    moved = Path { ..paths[0], median }
    is_one_hump = moved.width <= 0.4 or median >= 50.0
    if is_one_hump and paths[1..].all(other => spreads_apart(other, moved) >= 5.0) { return moved }
  }
}

test "a path that moves leaves no hump behind" {
  set_time_limit(120s)
  followed = count_passes(3, (edit rng) => {
    var fitter = long_tailed_fitter(), paths = draw_paths(edit rng, 3, 5.0)
    rng.shuffle(edit paths)
    feed(edit fitter, edit rng, paths, 4000 + rng.below(256))
    paths[0] = draw_move(edit rng, paths)
    feed(edit fitter, edit rng, paths, 5000)
    lists_only(fitter, paths)
  })

  expect followed >= 95
}

test "every hump keeps its identifier from a newcomer, which gets a fresh one" {
  set_time_limit(120s)
  kept = count_passes(4, (edit rng) => {
    var fitter = long_tailed_fitter(), paths = draw_paths(edit rng, 4, 6.0)
    while paths.size == 1 { paths = draw_paths(edit rng, 4, 6.0) }
    newcomer = Path { ..paths.remove(1), share: between(edit rng, 0.02, 0.5) }
    paths[0].share = 1.0 - paths[1..].sum(one => one.share)
    before = (try settle(edit fitter, edit rng, paths, :close)).ids
    highest = ids(fitter).max() else panic("there are humps")

    for edit one in paths { one.share *= 1.0 - newcomer.share }
    paths.push(newcomer)
    feed(edit fitter, edit rng, paths, 3000)
    after = ids_of(fitter, paths, :close)
    after[..before.size] == before and (after[before.size] else 0) > highest
  })

  expect kept >= 95
}
