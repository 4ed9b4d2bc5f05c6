// Steady long-tailed streams, at the edges of the limit that README.md gives.

import ./helpers/paths { Path, draw_paths, path, path_above }
import ./helpers/streams { count_passes, feed, lists_only, long_tailed_fitter }

// Of 100 streams, how many list just their paths after `count` readings.
fn count_listed(paths: [Path], is_rounded: Bool, count: Int) -> Int {
  count_passes(1, (edit rng) => {
    var fitter = long_tailed_fitter()
    feed(edit fitter, edit rng, paths.map(one => Path { ..one, is_rounded }), count)
    lists_only(fitter, paths)
  })
}

test "a rare path is found beside one that is nearly always 0" {
  set_time_limit(120s)
  fast = path(0.2, 0.4, 0.98)
  expect count_listed([fast, path_above(fast, 6.0, each(0.0, 0.4), 0.02)], true, 2000) >= 95
}

test "a path a few floors from zero is still one hump after 20,000 readings" {
  set_time_limit(120s)
  expect count_listed([path(each(2.6, 3.5), 0.4)], false, 20_000) >= 95
}

test "two rare paths are told apart, whichever side of the common one they lie" {
  set_time_limit(120s)
  shares = each([0.96, 0.02, 0.02], [0.02, 0.96, 0.02], [0.02, 0.02, 0.96], [0.05, 0.93, 0.02])
  (median, width) = each((3.0, 0.4), (50.0, 1.0))
  fast = path(median, width, shares[0])
  middle = path_above(fast, 6.0, width, shares[1])
  expect count_listed([fast, middle, path_above(middle, 6.0, width, shares[2])], true, 5000) >= 95
}

test "just the real paths are listed after 5,000 readings and after 20,000, whatever they are" {
  set_time_limit(120s)
  listed = count_passes(2, (edit rng) => {
    var fitter = long_tailed_fitter(), paths = draw_paths(edit rng, 3, 6.0)
    feed(edit fitter, edit rng, paths, 5000)
    was_listed = lists_only(fitter, paths)
    feed(edit fitter, edit rng, paths, 15_000)
    was_listed and lists_only(fitter, paths)
  })

  expect listed >= 95
}
