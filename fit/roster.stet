// Gives each curve an identifier, and passes the identifiers on when one mixture replaces another.

import ./curve { Curve, is_own }

// This is the distance between equal curves that are two spreads apart. Any closer, and they make a
// single peak.
const twin_distance = 0.5

// A hump with a larger share than this has so many readings that a trial soon tells it from a
// newcomer, so it needs no home.
pub const small_share = 1.0 / 8.0

// A home is given up once it has missed this many readings in a row, going by its share. A newcomer
// can halve that share, and a gap this long is still very unlikely to be chance.
const most_missed = 20.0

// A curve that rests on fewer readings than this can be several times too narrow, just by chance.
const sure_weight = 8.0

// A hump that has been listed for fewer readings than this may only be an older one in a new width.
const longest_doubling = 5000

// The older one has to have been listed for this many readings before that. Those that come sooner
// are kinds that a new fitter has told apart.
const least_seniority = 1000

// There's an entry for each curve, by position.
pub type Roster {
  pub readonly entries: List<Entry> = [Entry { id: 1, history: :blank }],
  pub readonly last_id: Int = 1,
}
  claim every entry in @entries { entry.id <= @last_id }
  claim every i in 0..@entries.size {
    every j in 0..i { @entries[i].id != @entries[j].id }
  }

// `age` is about how many readings the identifier has been listed for.
pub type Entry { pub readonly id: Int, age: Int = 0, history: History }

// The first hump has no past until it has been remembered twice, or a trial has won.
type History = blank | remembered_once(Curve) | full(Past)

// When a new kind of reading appears, it stretches the nearest curve until a trial gives it a curve
// of its own. By then the stretched curve may look more like the newcomer than like itself. So the
// roster keeps how it looked the last two times that it was remembered, and goes by the earlier.
type Past {
  earlier: Curve,
  later: Curve,
  // How it last looked with enough readings behind it, or else with the most. A refit that doesn't
  // hold a rare hump's shape can rebuild it from a few readings, too narrow to touch its successor.
  surest: Curve,
  // A small hump can take much longer to get a curve back, so it's known by its home for as long as
  // its readings keep coming.
  home: Home? = none,
}

// How a small hump looked before its curve left it. `absence` is the number of readings since the
// last one that was its own, and within two spreads of it.
type Home { curve: Curve, share: F64, absence: Int = 0 }

// A roster for one curve.
pub fn Roster.new() -> Roster { Roster {} }

// The identifier of each curve, by position.
pub fn Roster.ids(self) -> List<Int> { @entries.map(entry => entry.id) }

// The past of a curve that has always looked like this.
fn Past.new(curve: Curve) -> Past { Past { earlier: curve, later: curve, surest: curve } }

// How a hump looks `now` stands in for any part of its past that it doesn't have yet.
fn Entry.past(self, now: Curve) -> Past {
  match @history {
    :blank => Past(now)
    :remembered_once(curve) => Past { ..Past(curve), earlier: now }
    :full(past) => past
  }
}

fn Roster.pasts(self, current: [Curve]) -> List<Past> {
  List.filled_by(current.size, at => @entries[at].past(current[at]))
}

// A home gives only its shape, so that the weights can still be compared.
fn Past.known(self) -> Curve {
  if @home is some(home) { Curve { ..home.curve, weight: @earlier.weight } } else { @earlier }
}

// How each current curve looked before anything recent could stretch it, if it's that old.
pub fn Roster.known(self, current: [Curve]) -> List<Curve> {
  List.filled_by(current.size, at => @entries[at].past(current[at]).known())
}

// For each current curve that has left a small hump behind, how that hump looked.
pub fn Roster.left_behind(self, current: [Curve]) -> List<Curve?> {
  pasts = @pasts(current)
  List.filled_by(current.size, at => {
    home = try home_of(pasts, at, current)
    if has_left(current[at], home.curve) { home.curve } else { none }
  })
}

// Records how the curves look, given the readings since the last call. Calls have to be far enough
// apart for a trial to win in between.
pub fn Roster.remember(edit self, curves: [Curve], readings: [F64]) {
  require curves.size == @entries.size

  claim @ids() == (old self).ids() and @last_id == old @last_id

  pasts = @pasts(curves)
  for at, edit entry in @entries {
    entry.age += readings.size
    entry.history = if entry.history is :blank {
      :remembered_once(curves[at])
    } else {
      :full(past_after(pasts, at, curves, readings))
    }
  }
}

fn past_after(pasts: [Past], at: Int, curves: [Curve], readings: [F64]) -> Past {
  (past, now) = (pasts[at], curves[at])
  Past {
    earlier: past.later,
    later: now,
    surest: if now.weight >= min(past.surest.weight, sure_weight) { now } else { past.surest },
    home: home_after(pasts, at, curves, readings),
  }
}

// A home is kept until the curve is back, and until `earlier` will show that too. If its readings
// have stopped, the hump itself has moved.
fn home_after(pasts: [Past], at: Int, curves: [Curve], readings: [F64]) -> Home? {
  var home = try home_of(pasts, at, curves)
  if not has_left(curves[at], home.curve) and not has_left(pasts[at].later, home.curve) {
    return none
  }

  var at_home = copy curves
  at_home[at] = Curve { ..home.curve, weight: home.share * curves.sum(curve => curve.weight) }
  for reading in readings {
    is_seen = home.curve.spans(reading, spreads: 2.0) and is_own(at_home, at, reading)
    home.absence = if is_seen { 0 } else { home.absence + 1 }
  }

  if F64(home.absence) * home.share > most_missed { none } else { home }
}

// The home that the curve at `at` has, or would have if it left now. There is none where another
// hump is drifting in, since the readings there would be that one's.
fn home_of(pasts: [Past], at: Int, current: [Curve]) -> Home? {
  curve = pasts[at].earlier
  home = pasts[at].home
    else Home { curve, share: curve.weight / pasts.sum(past => past.earlier.weight) }
  is_taken = any other, past in pasts {
    other != at
      and has_drifted(current[other], past.earlier)
      and current[other].reaches(home.curve.center)
  }

  if is_taken or home.share > small_share { none } else { home }
}

// A curve that takes in a newcomer gets wider, until the newcomer outweighs all else and it narrows
// again far away.
fn has_left(now: Curve, was: Curve) -> Bool {
  is_stretched(now, was) or not was.spans(now.center, spreads: 4.0)
}

fn has_drifted(now: Curve, was: Curve) -> Bool {
  not is_stretched(now, was) and not was.spans(now.center, spreads: 1.0)
}

// Chance alone seldom widens even a rare hump's curve by this much.
fn is_stretched(now: Curve, was: Curve) -> Bool { now.spread > 1.6 * was.spread }

// Gives each successor the identifier of the current curve that it's most like, or else a new one.
pub fn Roster.hand_over(edit self, current: [Curve], successors: [Curve]) {
  require current.size == @entries.size

  claim @entries.size == successors.size and @last_id >= old @last_id
  claim every id in @ids() { (old self).ids().has(id) or id > old @last_id }

  pasts = @pasts(current)
  matches = forerunners(pasts, current, successors)
  namesakes = @namesakes(matches, pasts, successors)
  var entries = List<Entry>()
  for to, successor in successors {
    invariant every i in 0..to {
      if namesakes[i] is some(from) {
        entries[i].id == @entries[from].id
      } else {
        old @last_id < entries[i].id <= @last_id
      }
    }

    // A successor keeps its forerunner's past, since it may be stretched too.
    past = if matches[to] is some(from) { @entries[from].past(successor) } else { Past(successor) }
    if namesakes[to] is some(from) {
      entries.push(Entry { ..@entries[from], history: :full(past) })
    } else {
      @last_id += 1
      entries.push(Entry { id: @last_id, history: :full(past) })
    }
  }

  @entries = entries
}

// For each successor, the position of the curve whose identifier it gets. That's its forerunner,
// with one exception. A kind that gets narrower or wider is often given a second curve, and then
// its first is dropped. So an identifier that would be retired goes to a much younger hump in the
// same place, whose own is retired instead.
fn Roster.namesakes(self, matches: [Int?], pasts: [Past], successors: [Curve]) -> List<Int?> {
  require pasts.size == @entries.size, successors.size == matches.size
  require is_matching(matches, pasts.size)

  claim result.size == matches.size and is_matching(result, pasts.size)

  var namesakes = copy matches
  for from, past in pasts {
    if namesakes.has(from) { continue }
    was = past.known()
    doubles = List.filled_by(successors.size, to => to).filter(to => {
      namesakes[to] is some(at)
        and @entries[at].age < longest_doubling
        and @entries[at].age <= @entries[from].age - least_seniority
        and was.spreads_from(successors[to]) <= 2.0
    })

    if doubles.min_by(to => was.distance(successors[to])) is some(to) { namesakes[to] = from }
  }

  namesakes
}

// For each successor, the position of the curve that it continues. The closest pairs are matched
// first. A successor that is clear of a curve, both as it's known and as it is, only matches it as
// a last resort, and only if it touches that curve at its surest.
//
// A drifting curve can reach the place where its neighbor is known to be. So a successor that is
// the twin of one current curve only gets another's identifier if nothing else wants that.
fn forerunners(pasts: [Past], current: [Curve], successors: [Curve]) -> List<Int?> {
  claim result.size == successors.size and is_matching(result, current.size)

  known = pasts.map(past => past.known())
  var pairs = List<(Int, Int, Bool)>()
  for from, curve in current {
    invariant every pair in pairs { 0 <= pair.0 < current.size }

    for to, successor in successors {
      is_clear = not successor.touches(known[from]) and not successor.touches(curve)
      if not is_clear or successor.touches(pasts[from].surest) { pairs.push((from, to, is_clear)) }
    }
  }

  twins = successors.map(successor => twin_of(successor, current))
  pairs.sort_by(((from, to, is_clear)) => {
    (is_clear, twins[to] is some(twin) and twin != from, known[from].distance(successors[to]))
  })

  var matches: List<Int?> = List.filled(successors.size, none)
  for (from, to, _) in pairs {
    if matches[to] is none and not matches.has(from) { matches[to] = from }
  }

  matches
}

// The position of the closest curve, if the successor is much the same as it.
fn twin_of(successor: Curve, current: [Curve]) -> Int? {
  at = try current.find_min_by(curve => curve.distance(successor))
  if current[at].distance(successor) < twin_distance { at } else { none }
}

// Each match is the position of one of `size` curves, and no two are the same.
fn is_matching(matches: [Int?], size: Int) -> Bool {
  every i in 0..matches.size {
    (if matches[i] is some(from) { 0 <= from < size } else { true })
      and every j in 0..i { matches[i] is none or matches[i] != matches[j] }
  }
}
