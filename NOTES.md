# Notes

## Open questions about the spec
- **Should a merge win a tie?** The spec adopts a trial when it predicts "clearly better", and that is applied to merges as written. Two humps that describe one kind of reading predict almost as well as their merger, so they can last a long time. Letting the simpler fit win a tie would be quicker, but isn't what the spec says.
- **How many humps are there before the first reading?** None are listed, since any center would be made up. The first reading makes the first hump, and that is the one change in number that needs no trial.

## Rules that must always hold
1. The number of humps changes only after a trial wins on readings that it hadn't yet learned.
2. There are never more humps than my limit.
3. No spread falls below my floor, even when a value repeats endlessly.
4. Humps are listed by center.
5. A hump keeps its identifier, no two humps share one, and a retired one never comes back.
6. The shares add up to 1, and so do a reading's probabilities. None of them is ever NaN.
7. A reading that is refused changes nothing.
