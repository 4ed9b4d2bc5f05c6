# Notes

## Open questions about the spec
None.

## Rules that must always hold
These are for both sorts of fitter. README.md gives the conditions for keeping an identifier, and for rules 8 and 9.

1. The number of humps changes only after a trial clearly wins on readings that it hadn't yet learned. The one exception is the first reading, which makes the first hump.
2. Humps are listed by center, and there are never more than the limit that I last set.
3. Every number that I'm shown makes sense. No spread is below my floor, even when a value repeats endlessly. The shares add up to 1, and so do a reading's probabilities, and none of them is NaN. A long-tailed fitter never gives me a center, boundary or percentile that it would refuse as a reading, or a spread that isn't finite.
4. A percentile has my fraction of the hump's curve below it, or else is the nearest reading that the fitter accepts.
5. A reading or a limit that is refused changes nothing, and nor does asking for a percentile.
6. Setting the limit isn't a reading. It forgets nothing that has been learned, and never costs me an identifier, though a kind that later arrives at a full fitter can. Setting the limit that the fitter already has changes nothing, then or later.
7. No two humps share an identifier, and a retired one never comes back. A hump keeps its own, and that includes when:
   - a clearly different kind arrives;
   - it's rare and a common one drifts away, even beside a third kind, on a full fitter or with timeouts;
   - its kind becomes rarer or pauses, and it stays listed throughout;
   - its kind gets narrower or wider, and ends up as one hump;
   - the fitter is full, which doesn't keep changing which steady kinds share a hump.
8. Each clear kind is listed as a hump if my limit has room, even if there are many, or they had to share a hump before I raised it. On a long-tailed fitter, each long-tailed kind is one hump.
9. I'm not shown a kind that my service doesn't have. A few slow readings at the start leave no hump, a few wild ones don't change a hump's shape, and a kind that has moved leaves no hump where it was.

## Other rules that a user would notice
On a long-tailed fitter, the distances here are counted on its scale, ln(reading + floor).

**Learning**
- A wild reading that is overlooked can still suggest a hump, but is in no hump's share. Any other reading that is more than five spreads from a hump pulls on it as if it were five away. The first 32 readings are the exception, so a wild one among them distorts the fit until a trial wins. That usually takes a few hundred readings, but a rare hump that has taken in a wild reading can stay too wide for about 2,000.
- A refit is a trial that is fitted afresh to the last 256 readings. When one wins, centers and spreads jump, even if the number of humps stays the same. The fit then rests on the readings that the refit was built from and tried on, and its memory fills again from there. But a hump with fewer than 16 of those readings keeps its shape, unless they clearly show that it has changed.
- A hump that moves abruptly by several spreads may be blurred, or listed twice, for a few hundred readings. A small one may be blurred for a few thousand.

**When a hump comes or goes**
- It takes about three similar readings among the last 256 to suggest a new hump. A hump built from so few then has to predict at least three fresh ones before it's listed, and to account for six or more in all.
- A merge doesn't win a tie. Two humps that describe one kind of reading predict almost as well as their merger, so they can last a long time.
- Two distinct humps whose readings still come are only made to share a curve to free one on a full fitter. Even then, the new grouping has to do better on the last 256 readings by nearly four standard errors before it gets a trial.
- A trial that was ended by setting the limit isn't revived by setting it back, so that change may show a little later.
- A hump within 3.5 spreads of another isn't waited for, so a pause of about 100 readings can lose it. Nor is a hump whose curve follows readings that have appeared somewhere new, since it may have moved.
- A hump's share never falls much below one reading's worth, so one whose readings have stopped stays faintly listed until a trial drops it. That can take over 10,000 readings for a 2% hump about four spreads from a common one, whose tail feeds it. About 1 in 100 small humps that move away from a close neighbor leave such a hump behind.

**Which hump gets an identifier**
- When humps split or merge, an identifier goes to the successor most like that hump as it was 256 to 512 readings earlier. If it would otherwise be retired, it goes to a new hump within five spreads of how the old one looked when it last rested on eight readings or more.
- A hump with up to an eighth of the readings is remembered for longer if its curve is stretched or carried off: until the curve is back, another hump drifts in, or it has missed 20 readings in a row. Only a reading that is clearly its own counts, and not a neighbor's. So a small hump that jumps, or drifts by a spread in 500 readings or faster, can lose its identifier to a newcomer that soon takes its old place. For a 2% hump, soon is within about 2,000 readings.
- A dropped hump's identifier can also go to a listed hump within two spreads, if that was first listed at least 1,000 readings after it, and less than 5,000 ago. That hump's own identifier is retired instead. So a newcomer that lies inside an older kind takes over its identifier, if the older kind soon stops.
- A hump that has had none of the last 256 readings, and has missed about three of its own, may be taken to have moved if a small newcomer arrives. So one with 1% of the readings or less loses its identifier that way in up to 6 of 100 streams.
- Humps that drift the same way keep their identifiers, unless they move so fast that they blur into one. For two that are six spreads apart, that takes about a spread in 100 readings.

**At the edges**
- Boundaries are given only out to three spreads beyond the outermost humps. Far enough out, the widest hump is the likeliest on both sides, and `memberships` and `likeliest` say so.
- A hump that is narrower than the step between floats has its boundaries at the floats next to its center. Within rounding of a boundary, `likeliest` may give either side.
- A long-tailed fitter's answers pass through a logarithm, so a repeated 1000 may be listed as 999.9999999999999. Readings that agree to about 14 digits are the same to it.
