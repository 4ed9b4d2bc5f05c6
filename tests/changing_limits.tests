// Setting the limit, on drawn streams whose kinds are known.

import humps { Fitter }
import random
import ./streams { feed, ids, kind }

fn shares_a_hump(fitter: Fitter, a: F64, b: F64) -> Bool {
  fitter.likeliest(a) == fitter.likeliest(b)
}

test "a full fitter that is given room just in time doesn't trade a hump for the newcomer" {
  var fitter = Fitter.new(1.0, limit: 3), rng = random.new(each(0..5))
  kinds = [kind(12.0, 2.0, 0.7), kind(90.0, 10.0, 0.2), kind(200.0, 15.0, 0.1)]
  feed(edit fitter, edit rng, kinds, 3000)
  before = ids(fitter)

  // Left alone, it soon merges two humps to free a curve.
  more = kinds[..] + [kind(2000.0, 50.0, 0.2)]
  var ahead = copy fitter, same_rng = copy rng
  while not shares_a_hump(ahead, 90.0, 200.0) and ahead.count < 6000 {
    feed(edit ahead, edit same_rng, more, 1)
  }

  expect shares_a_hump(ahead, 90.0, 200.0)

  feed(edit fitter, edit rng, more, ahead.count - fitter.count - 1)
  fitter.set_limit(4)
  feed(edit fitter, edit rng, more, 3000)
  expect fitter.humps().size == 4 and ids(fitter)[..3] == before
}
