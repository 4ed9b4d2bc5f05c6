// Gives each curve an identifier, and passes the identifiers on when one mixture replaces another.

import ./curve { Curve, is_own }

// This is the distance between equal curves that are two spreads apart. Any closer, and they make a
// single peak.
const twin_distance = 0.5

// A hump with a larger share than this has so many readings that a trial soon tells it from a
// newcomer, so it needs no home.
pub const small_share = 1.0 / 8.0

// A home is given up once it has missed this many readings in a row, going by its share. A newcomer
// can halve that share, and a gap this long is still very unlikely to be chance.
const most_missed = 20.0

// A curve that rests on fewer readings than this can be several times too narrow, just by chance.
const sure_weight = 8.0

// A hump that has been listed for fewer readings than this may only be an older one in a new width.
const longest_doubling = 5000

// The older one has to have been listed for this many readings before that. Those that come sooner
// are kinds that a new fitter has told apart.
const least_seniority = 1000

// `ids` has an identifier for each curve, by position.
//
// When a new kind of reading appears, it stretches the nearest curve until a trial gives it a curve
// of its own. By then the stretched curve may look more like the newcomer than like itself. So the
// roster knows each curve by how it looked the time before last that it was shown them, in
// `earlier`. A small hump can take much longer than that to get a curve back, so `homes` goes on
// knowing it for as long as its readings keep coming.
//
// While a common hump drifts, refits keep winning, and each rebuilds a rare hump from two or three
// readings. Its curves may then be too narrow to touch each other. So `surest` has each curve as it
// last looked with enough readings behind it, or else with the most.
//
// `ages` has about how many readings each identifier has been listed for.
pub type Roster {
  pub readonly ids: List<Int> = [1],
  pub readonly last_id: Int = 1,
  earlier: List<Curve> = [],
  later: List<Curve> = [],
  homes: List<Home?> = [],
  surest: List<Curve> = [],
  ages: List<Int> = [0],
}
  claim @ages.size == @ids.size
  claim every id in @ids { id <= @last_id }
  claim every i in 0..@ids.size {
    every j in 0..i { @ids[i] != @ids[j] }
  }

// How a small hump looked before its curve left it. `absence` is the number of readings since the
// last one that was its own, and within two spreads of it.
type Home { curve: Curve, share: F64, absence: Int = 0 }

// A roster for one curve.
pub fn Roster.new() -> Roster { Roster {} }

// Records how the curves look, given the readings since the last call. Calls have to be far enough
// apart for a trial to win in between.
pub fn Roster.remember(edit self, curves: [Curve], readings: [F64]) {
  for edit age in @ages { age += readings.size }
  @homes = List.filled_by(@earlier.size, at => @home_after(at, curves, readings))
  @earlier = replace(edit @later, copy curves)
  @surest = List.filled_by(curves.size, at => {
    was = @surest.get(at) else curves[at]
    if curves[at].weight >= min(was.weight, sure_weight) { curves[at] } else { was }
  })
}

// A home is kept until the curve is back, and until `earlier` will show that too. If its readings
// have stopped, the hump itself has moved.
fn Roster.home_after(self, at: Int, curves: [Curve], readings: [F64]) -> Home? {
  var home = try @home(at, curves)
  if not has_left(curves[at], home.curve) and not has_left(@later[at], home.curve) { return none }

  var at_home = copy curves
  at_home[at] = Curve { ..home.curve, weight: home.share * curves.sum(curve => curve.weight) }
  for reading in readings {
    is_seen = home.curve.spans(reading, spreads: 2.0) and is_own(at_home, at, reading)
    home.absence = if is_seen { 0 } else { home.absence + 1 }
  }

  if F64(home.absence) * home.share > most_missed { none } else { home }
}

// The home that the curve at `at` has, or would have if it left now. There is none where another
// hump is drifting in, since the readings there would be that one's.
fn Roster.home(self, at: Int, current: [Curve]) -> Home? {
  curve = try @earlier.get(at)
  home = @kept_home(at) else Home { curve, share: curve.weight / @earlier.sum(one => one.weight) }
  is_taken = any other, was in @earlier {
    other != at and has_drifted(current[other], was) and current[other].reaches(home.curve.center)
  }

  if is_taken or home.share > small_share { none } else { home }
}

fn Roster.kept_home(self, at: Int) -> Home? { try @homes.get(at) }

// A curve that takes in a newcomer gets wider, until the newcomer outweighs all else and it narrows
// again far away.
fn has_left(now: Curve, was: Curve) -> Bool {
  is_stretched(now, was) or not was.spans(now.center, spreads: 4.0)
}

fn has_drifted(now: Curve, was: Curve) -> Bool {
  not is_stretched(now, was) and not was.spans(now.center, spreads: 1.0)
}

// Chance alone seldom widens even a rare hump's curve by this much.
fn is_stretched(now: Curve, was: Curve) -> Bool { now.spread > 1.6 * was.spread }

// How each current curve looked before anything recent could stretch it, if it's that old. A home
// gives only its shape, so that the weights can still be compared.
pub fn Roster.known(self, current: [Curve]) -> List<Curve> {
  List.filled_by(current.size, at => {
    curve = @earlier.get(at) else current[at]
    if @kept_home(at) is some(home) { Curve { ..home.curve, weight: curve.weight } } else { curve }
  })
}

// For each current curve that has left a small hump behind, how that hump looked.
pub fn Roster.left_behind(self, current: [Curve]) -> List<Curve?> {
  List.filled_by(current.size, at => {
    home = try @home(at, current)
    if has_left(current[at], home.curve) { home.curve } else { none }
  })
}

// Gives each successor the identifier of the current curve that it's most like, or else a new one.
pub fn Roster.hand_over(edit self, current: [Curve], successors: [Curve]) {
  require current.size == @ids.size

  claim @ids.size == successors.size and @last_id >= old @last_id
  claim every id in @ids { (old @ids).has(id) or id > old @last_id }

  matches = forerunners(@known(current), current, @surest, successors)
  namesakes = @namesakes(matches, @known(current), successors)
  var ids = List<Int>()
  for to, namesake in namesakes {
    invariant every i in 0..to {
      if namesakes[i] is some(from) {
        ids[i] == @ids[from]
      } else {
        old @last_id < ids[i] <= @last_id
      }
    }

    if namesake is some(at) {
      ids.push(@ids[at])
    } else {
      @last_id += 1
      ids.push(@last_id)
    }
  }

  @ids = ids
  @ages = namesakes.map(namesake => if namesake is some(at) { @ages[at] } else { 0 })
  @earlier = inherited(@earlier, matches, successors)
  @later = inherited(@later, matches, successors)
  @surest = inherited(@surest, matches, successors)
  @homes = matches.map(forerunner => @kept_home(try forerunner))
}

// For each successor, the position of the curve whose identifier it gets. That's its forerunner,
// with one exception. A kind that gets narrower or wider is often given a second curve, and then
// its first is dropped. So an identifier that would be retired goes to a much younger hump in the
// same place, whose own is retired instead.
fn Roster.namesakes(self, matches: [Int?], known: [Curve], successors: [Curve]) -> List<Int?> {
  require known.size == @ids.size, successors.size == matches.size
  require is_matching(matches, known.size)

  claim result.size == matches.size and is_matching(result, known.size)

  var namesakes = copy matches
  for from, was in known {
    if namesakes.has(from) { continue }
    doubles = List.filled_by(successors.size, to => to).filter(to => {
      namesakes[to] is some(at)
        and @ages[at] < longest_doubling
        and @ages[at] <= @ages[from] - least_seniority
        and was.spreads_from(successors[to]) <= 2.0
    })

    if doubles.min_by(to => was.distance(successors[to])) is some(to) { namesakes[to] = from }
  }

  namesakes
}

// A successor keeps its forerunner's past, since it may be stretched too.
fn inherited(past: [Curve], matches: [Int?], successors: [Curve]) -> List<Curve> {
  List.filled_by(successors.size, to => {
    if matches[to] is some(from) and from < past.size { past[from] } else { successors[to] }
  })
}

// For each successor, the position of the curve that it continues. The closest pairs are matched
// first. A successor that is clear of a curve, both as it's known and as it is, only matches it as
// a last resort, and only if it touches that curve at its surest.
//
// A drifting curve can reach the place where its neighbor is known to be. So a successor that is
// the twin of one current curve only gets another's identifier if nothing else wants that.
fn forerunners(
  known: [Curve],
  current: [Curve],
  surest: [Curve],
  successors: [Curve],
) -> List<Int?> {
  claim result.size == successors.size and is_matching(result, current.size)

  var pairs = List<(Int, Int, Bool)>()
  for from, curve in current {
    invariant every pair in pairs { 0 <= pair.0 < current.size }

    for to, successor in successors {
      is_clear = not successor.touches(known[from]) and not successor.touches(curve)
      if not is_clear or successor.touches(surest.get(from) else curve) {
        pairs.push((from, to, is_clear))
      }
    }
  }

  twins = successors.map(successor => twin_of(successor, current))
  pairs.sort_by(((from, to, is_clear)) => {
    (is_clear, twins[to] is some(twin) and twin != from, known[from].distance(successors[to]))
  })

  var matches: List<Int?> = List.filled(successors.size, none)
  for (from, to, _) in pairs {
    if matches[to] is none and not matches.has(from) { matches[to] = from }
  }

  matches
}

// The position of the closest curve, if the successor is much the same as it.
fn twin_of(successor: Curve, current: [Curve]) -> Int? {
  at = try current.find_min_by(curve => curve.distance(successor))
  if current[at].distance(successor) < twin_distance { at } else { none }
}

// Each match is the position of one of `size` curves, and no two are the same.
fn is_matching(matches: [Int?], size: Int) -> Bool {
  every i in 0..matches.size {
    (if matches[i] is some(from) { 0 <= from < size } else { true })
      and every j in 0..i { matches[i] is none or matches[i] != matches[j] }
  }
}
