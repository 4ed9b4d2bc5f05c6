# Notes

## Open questions about the spec
None.

## Rules that must always hold
1. The number of humps changes only after a trial clearly wins on readings that it hadn't yet learned. The one exception is the first reading, which makes the first hump.
2. There are never more humps than my limit, which is the one that I last set.
3. No spread that I'm shown is below my floor, on either sort of fitter, even when a value repeats endlessly.
4. Humps are listed by center, on either sort of fitter.
5. A hump keeps its identifier, no two humps share one, and a retired one never comes back.
6. The shares add up to 1, and so do a reading's probabilities. None of them is ever NaN.
7. A reading that is refused changes nothing.
8. A few slow readings at the start don't leave me a kind of reading that my service doesn't have. README.md gives the limit.
9. A kind of reading that keeps coming keeps its identifier when a clearly different kind arrives. README.md gives the limit.
10. A few wild readings don't change the shape of a kind that I already have. README.md gives the limit.
11. A kind that has moved leaves no hump where it was. README.md gives the limit.
12. A rare hump that stays put keeps its identifier while a common one drifts away, even beside a third kind, on a full fitter or with timeouts. README.md gives the limit.
13. A long-tailed fitter lists each long-tailed kind as one hump. README.md gives the limit.
14. A long-tailed fitter never gives me a center, boundary or percentile that it would refuse as a reading, or a spread that isn't finite.
15. A percentile has my fraction of the hump's curve below it, or else is the nearest reading that the fitter accepts. Asking for one changes nothing.
16. Setting the limit never costs me a hump's identifier, though a kind that later arrives at a full fitter can. It isn't a reading, and nothing that has been learned is forgotten.
17. A limit that is refused changes nothing. Nor does setting the limit that the fitter already has, then or later.
18. Once there's room under the limit, kinds that had to share a hump are told apart as more readings arrive.
19. A full fitter doesn't keep changing which steady kinds share a hump. README.md gives the limit.
20. A kind that becomes rarer, or pauses, stays listed under its identifier. README.md gives the limit.
21. A kind that gets narrower or wider ends up as one hump, under its old identifier. README.md gives the limit.
22. Many clear kinds are each listed, if my limit allows. README.md gives the limit.

## Other rules that a user would notice
On a long-tailed fitter, the distances here are counted on its scale, ln(reading + floor).

- A wild reading that is overlooked adds to `count` and can suggest a hump, but is in no hump's share. Any other reading that is more than five spreads from a hump pulls on it as if it were five away. The first 32 readings are the exception, so a wild one among them distorts the fit until a refit wins. That usually takes a few hundred readings, but a rare hump that has taken in a wild reading can stay too wide for about 2,000.
- It takes about three similar readings among the last 256 to suggest a new hump. A hump built from so few then has to predict at least three fresh ones before it's listed, and to account for six or more in all. Wild readings that keep coming can earn one.
- A merge doesn't win a tie. Two humps that describe one kind of reading predict almost as well as their merger, so they can last a long time.
- A refit with the same number of humps can also win, with a lead of 24. Centers and spreads then jump. After a refit of any size wins, the fit rests on the readings that it was built from and tried on, and its memory fills again from there. But a hump with fewer than 16 of those readings keeps its shape, unless they clearly show that it has changed.
- A hump that moves abruptly by several spreads may be blurred, or listed twice, for a few hundred readings. A small one may be blurred for a few thousand.
- When humps split or merge, an identifier goes to the successor most like that hump as it was 256 to 512 readings earlier. A hump with up to an eighth of the readings is remembered for longer if its curve is stretched or carried off: until the curve is back, another hump drifts in, or it has missed 20 readings in a row. Only a reading that is clearly its own counts, and not a neighbor's.
- An identifier that would otherwise be retired goes to a new hump within five spreads of how the old one looked when it last rested on eight readings or more.
- So a small hump that jumps, or drifts by a spread in 500 readings or faster, can lose its identifier to a newcomer that soon takes its old place. For a 2% hump, soon is within about 2,000 readings.
- A dropped hump's identifier can also go to a listed hump within two spreads, if that was first listed at least 1,000 readings after it, and less than 5,000 ago. That hump's own identifier is retired instead. So a newcomer that lies inside an older kind takes over its identifier, if the older kind soon stops.
- A hump that has had none of the last 256 readings, and has missed about three of its own, may be taken to have moved if a small newcomer arrives. So one with 1% of the readings or less loses its identifier that way in up to 6 of 100 streams.
- Humps that drift the same way keep their identifiers, unless they move so fast that they blur into one. For two that are six spreads apart, that takes about a spread in 100 readings.
- A full fitter only makes two distinct humps share a curve for a clear gain. So a far newcomer with 5% of the readings or less may stretch a neighbor for thousands of readings before it gets a hump.
- Setting the limit can end a trial. A lower one ends those that have too many humps, and giving a full fitter room ends its refits, which could trade an old hump for a new one. Setting it back doesn't revive them, so that change may show a little later.
- A hump within 3.5 spreads of another isn't waited for, so a pause of about 100 readings can lose it. Nor is a hump whose curve follows readings that have appeared somewhere new, since it may have moved.
- A hump's share never falls much below one reading's worth, so one whose readings have stopped stays faintly listed until a trial drops it. That can take over 10,000 readings for a 2% hump about four spreads from a common one, whose tail feeds it. About 1 in 100 small humps that move away from a close neighbor leave such a hump behind.
- Boundaries are given only out to three spreads beyond the outermost humps. Far enough out, the widest hump is the likeliest on both sides, and `memberships` and `likeliest` say so.
- A long-tailed fitter's answers pass through a logarithm, so a repeated 1000 may be listed as 999.9999999999999. Readings that agree to about 14 digits are the same to it.
- A hump that is narrower than the step between floats has its boundaries at the floats next to its center. Within rounding of a boundary, `likeliest` may give either side.
