// Setting the limit, on drawn streams whose kinds are known.

import humps { Fitter }
import random
import ./helpers/kinds { draw_apart, kind }
import ./helpers/paths { draw_paths }
import ./helpers/streams { count_passes, feed, ids, lists_only, long_tailed_fitter, settle }

fn shares_a_hump(fitter: Fitter, a: F64, b: F64) -> Bool {
  fitter.likeliest(a) == fitter.likeliest(b)
}

test "a full fitter that is given room just in time doesn't trade a hump for the newcomer" {
  var fitter = Fitter.new(1.0, limit: 3), rng = random.new(each(0..5))
  kinds = [kind(12.0, 2.0, 0.7), kind(90.0, 10.0, 0.2), kind(200.0, 15.0, 0.1)]
  feed(edit fitter, edit rng, kinds, 3000)
  before = ids(fitter)

  // Left alone, it soon merges two humps to free a curve.
  more = kinds[..] + [kind(2000.0, 50.0, 0.2)]
  var ahead = copy fitter, same_rng = copy rng
  while not shares_a_hump(ahead, 90.0, 200.0) and ahead.count < 6000 {
    feed(edit ahead, edit same_rng, more, 1)
  }

  expect shares_a_hump(ahead, 90.0, 200.0)

  feed(edit fitter, edit rng, more, ahead.count - fitter.count - 1)
  fitter.set_limit(4)
  feed(edit fitter, edit rng, more, 3000)
  expect fitter.humps().size == 4 and ids(fitter)[..3] == before
}

test "once there's room, kinds that shared a hump are told apart, and no identifier is lost" {
  set_time_limit(120s)
  (count, limit) = each((2, 1), (3, 1), (3, 2), (4, 3))
  parted = count_passes(1, (edit rng) => {
    kinds = draw_apart(edit rng, count).sorted_by(one => one.center)
    var fitter = Fitter.new(1.0, limit)
    feed(edit fitter, edit rng, kinds, 2000 + rng.below(256))
    before = ids(fitter)
    fitter.set_limit(5)
    feed(edit fitter, edit rng, kinds, 5000)
    expect before.all(id => ids(fitter).has(id))
    lists_only(fitter, kinds)
  })

  expect parted >= 95
}

test "once there's room, long-tailed kinds are told apart too, and no identifier is lost" {
  set_time_limit(120s)
  parted = count_passes(1, (edit rng) => {
    var fitter = long_tailed_fitter(), paths = draw_paths(edit rng, 3, 6.0)
    while paths.size == 1 { paths = draw_paths(edit rng, 3, 6.0) }
    fitter.set_limit(1 + rng.below(paths.size - 1))
    feed(edit fitter, edit rng, paths, 2000 + rng.below(256))
    before = ids(fitter)
    fitter.set_limit(5)
    feed(edit fitter, edit rng, paths, 5000)
    expect before.all(id => ids(fitter).has(id))
    lists_only(fitter, paths)
  })

  expect parted >= 95
}

test "steady kinds keep their identifiers under a limit that leaves no room to spare" {
  set_time_limit(120s)
  kept = count_passes(1, (edit rng) => {
    kinds = draw_apart(edit rng, 2 + rng.below(2))
    var fitter = Fitter.new(1.0)
    _ = try settle(edit fitter, edit rng, kinds)
    before = ids(fitter)
    fitter.set_limit(kinds.size)
    feed(edit fitter, edit rng, kinds, 5000)
    ids(fitter) == before
  })

  expect kept == 100
}
