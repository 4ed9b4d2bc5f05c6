# Notes

## Open questions about the spec
- Does the promise about newcomers cover old humps that overlap each other? Its limit only keeps the newcomer away from them, so I took it that it does, but it isn't always met. Beside a newcomer with half of the readings, two 20% humps that are 3.3 spreads apart come through in about 88 of 100 streams, two 5% humps that are 4 apart in 84 to 96, a narrow 2% hump inside a wide one in about 70, and a 5% hump at 50 ± 5 beside 90 ± 15 in about 55. Meeting it would mean keeping a hump listed when a trial without it has won.
- How rare a newcomer does the promise cover? I took it to be 2% or more. At 1% and six spreads, about 5 streams in 100 still share a curve after 3,000 readings, and one with 0.2% is mostly never found.
- Does the promise about newcomers ask for the newcomer's shape too? A 2% newcomer that is just six spreads beyond a hump with 13 to 20% of the readings is listed about four times too wide in 8 of 100 streams, and now and then has that hump's identifier. I left it, since the cures that I tried gained little.
- Should a wild reading widen a hump at all? It does, so five readings of 3000 can leave a 5% slow path nearly three times too wide 1,000 readings later (in up to 19 of 100 streams), and a 2% one in nearly all. I took the promise about cold starts to rule out only extra humps. Ignoring wild readings mostly cures this, but the promise about newcomers then falls to 91 of 100.
- Is a kind that comes in bursts one kind? I took it to have stopped once a trial without it wins, whatever the `memory`. So 50 slow readings in every 1,000 get a new identifier each time. Keeping it would mean listing a hump that a trial has beaten.
- How hard should it look for a small hump that overlaps a larger one? A narrow 2% hump inside a wide one is mostly never found, and a 5% hump at 50 ± 5 beside 90 ± 15 is found in half of streams within 20,000 readings. Trials are built from only 256 readings, and keeping more would cost time in `add`.

## Rules that must always hold
1. The number of humps changes only after a trial clearly wins on readings that it hadn't yet learned. The one exception is the first reading, which makes the first hump.
2. There are never more humps than my limit.
3. No spread falls below my floor, even when a value repeats endlessly.
4. Humps are listed by center.
5. A hump keeps its identifier, no two humps share one, and a retired one never comes back.
6. The shares add up to 1, and so do a reading's probabilities. None of them is ever NaN.
7. A reading that is refused changes nothing.
8. A few slow readings at the start don't leave me a kind of reading that my service doesn't have. README.md gives the limit.
9. A kind of reading that keeps coming keeps its identifier when a clearly different kind arrives. README.md gives the limit.

## Other rules that a user would notice
- A reading more than five spreads from a hump pulls on it as if it were five away. The first 32 readings are the exception, so a wild one among them distorts the fit until a refit wins. That usually takes a few hundred readings, but a rare hump that has taken in a wild reading can stay too wide for about 2,000.
- It takes about three similar readings among the last 256 to suggest a new hump. A hump built from so few then has to predict at least three fresh ones before it's listed, and to account for six or more in all. Wild readings that keep coming can earn one.
- A merge doesn't win a tie. Two humps that describe one kind of reading predict almost as well as their merger, so they can last a long time.
- A refit with the same number of humps can also win, with a lead of 24. Centers and spreads then jump. After a refit of any size wins, the fit rests on the readings that it was built from and tried on, and its memory fills again from there.
- A hump that moves abruptly by several spreads is usually listed twice for a few hundred readings, and ends up under a new identifier.
- When humps split or merge, an identifier goes to the successor most like that hump as it was 256 to 512 readings earlier. A hump with up to an eighth of the readings is remembered for longer if its curve is stretched or carried off: until the curve is back, another hump drifts in, or it has missed 20 readings in a row. Only a reading that is clearly its own counts, and not a neighbor's.
- So a small hump that jumps, or drifts by a spread in 500 readings or faster, can lose its identifier to a newcomer that soon takes its old place. For a 2% hump, soon is within about 2,000 readings.
- A 2% hump that jumps by seven spreads gets a new identifier in about 10 of 100 streams. In about a quarter, it's still out of focus 5,000 readings later.
- Humps that drift the same way keep their identifiers, unless they move so fast that they blur into one. For two that are six spreads apart, that takes about a spread in 100 readings.
- A hump's share never falls much below one reading's worth, so one whose readings have stopped stays faintly listed until a trial drops it. That can take over 10,000 readings for a 2% hump about four spreads from a common one, whose tail feeds it. About 1 in 100 small humps that move away from a close neighbor leave such a hump behind.
- Boundaries are given only out to three spreads beyond the outermost humps. Far enough out, the widest hump is the likeliest on both sides, and `memberships` and `likeliest` say so.
- A hump that is narrower than the step between floats has its boundaries at the floats next to its center. Within rounding of a boundary, `likeliest` may give either side.
