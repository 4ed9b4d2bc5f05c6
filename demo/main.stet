// Watches the response times of a made-up service, in milliseconds. It has a fast path and a slow
// one. For a while some requests also wait for a retry, and then that is fixed.

import humps { Fitter }
import random { Rng }

fn response_time(edit rng: Rng, retry_rate: F64) -> F64 {
  if rng.chance(retry_rate) { return 400.0 + 30.0 * rng.normal() }
  if rng.chance(0.8) { 12.0 + 2.0 * rng.normal() } else { 90.0 + 15.0 * rng.normal() }
}

fn percent(fraction: F64) -> Text { "{(100.0 * fraction).to_fixed(0)}%" }

fn report(title: Str, fitter: Fitter) {
  Console.print("{title}, after {fitter.count} readings")
  for hump in fitter.humps() {
    shape = "{hump.center.to_fixed(1)} ± {hump.spread.to_fixed(1)} ms"
    Console.print("  hump {hump.id}: {shape}, {percent(hump.share)} of readings")
  }

  for boundary in fitter.boundaries() {
    Console.print(
      "  {boundary.below} gives way to {boundary.above} at {boundary.at.to_fixed(1)} ms"
    )
  }
}

fn main() {
  var fitter = Fitter.new(floor: 0.1), rng = random.new(7)
  for (title, retry_rate) in [("Healthy", 0.0), ("Retrying", 0.1), ("Fixed", 0.0)] {
    for _ in 0..2000 { fitter.add(response_time(edit rng, retry_rate)) }
    report(title, fitter)
  }

  for one in fitter.memberships(22.0) {
    Console.print("A response of 22 ms is {percent(one.probability)} likely to be hump {one.id}'s")
  }
}
