# Notes

## Open questions about the spec
- Does the promise about newcomers cover old humps that overlap each other? Its limit only keeps the newcomer away from them, so I took it that it does, but it isn't always met. Beside a newcomer with half of the readings, two 20% humps that are 3.3 spreads apart come through in about 88 of 100 streams, two 5% humps that are 4 apart in 84 to 96, and a narrow 2% hump inside a wide one in about 70. Meeting it would mean keeping a hump listed when a trial without it has won.
- How rare a newcomer does the promise cover? I took it to be 2% or more. At 1% and six spreads, about 5 streams in 100 still share a curve after 3,000 readings, and one with 0.2% is mostly never found.

## Rules that must always hold
1. The number of humps changes only after a trial clearly wins on readings that it hadn't yet learned. The one exception is the first reading, which makes the first hump.
2. There are never more humps than my limit.
3. No spread falls below my floor, even when a value repeats endlessly.
4. Humps are listed by center.
5. A hump keeps its identifier, no two humps share one, and a retired one never comes back.
6. The shares add up to 1, and so do a reading's probabilities. None of them is ever NaN.
7. A reading that is refused changes nothing.
8. A few slow readings at the start don't leave me a kind of reading that my service doesn't have. README.md gives the limit.
9. A kind of reading that keeps coming keeps its identifier when a clearly different kind arrives. README.md gives the limit.

## Other rules that a user would notice
- A reading more than five spreads from a hump pulls on it as if it were five away. The first 32 readings are the exception, so a wild one among them distorts the fit until a refit wins. That usually takes a few hundred readings, but a rare hump that has taken in a wild reading can stay too wide for about 2,000.
- It takes about three similar readings among the last 256 to suggest a new hump. A hump built from so few then has to predict at least three fresh ones before it's listed, and to account for six or more in all. Wild readings that keep coming can earn one.
- A merge doesn't win a tie. Two humps that describe one kind of reading predict almost as well as their merger, so they can last a long time.
- A refit with the same number of humps can also win, with a lead of 24. Centers and spreads then jump. After a refit of any size wins, the fit rests on the readings that it was built from and tried on, and its memory fills again from there.
- A hump that moves abruptly by several spreads is usually listed twice for a few hundred readings, and ends up under a new identifier.
- When humps split or merge, an identifier goes to the successor most like that hump as it was 256 to 512 readings earlier. A hump with up to an eighth of the readings is remembered for longer if its curve is stretched or carried off: until the curve is back, another hump drifts in, or it has missed 20 readings in a row.
- So a small hump that jumps, or drifts by a spread in 500 readings or faster, can lose its identifier to a newcomer that soon takes its old place. For a 2% hump, soon is within about 2,000 readings.
- Humps that drift the same way keep their identifiers, unless they move so fast that they blur into one. For two that are six spreads apart, that takes about a spread in 100 readings.
- A hump's share never falls much below one reading's worth, so one whose readings have stopped stays faintly listed until a trial drops it.
- Boundaries are given only out to three spreads beyond the outermost humps. Far enough out, the widest hump is the likeliest on both sides, and `memberships` and `likeliest` say so.
- A hump that is narrower than the step between floats has its boundaries at the floats next to its center. Within rounding of a boundary, `likeliest` may give either side.
