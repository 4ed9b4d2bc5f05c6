# Reviews

## 2027-01-09, at b8e1774
Two bugs, and in both a kind that keeps coming loses its identifier. No code was changed.

**What was tried,** through a caller that isn't committed, on both sorts of fitter:
- 10,000 hostile streams, with floors from 1e-50 to 1e100, readings up to 1e100 in size, sorted and repeated values, and the limit set along the way. None panicked or was slow.
- Percentiles, memberships, boundaries and `likeliest` against the formulas and each other, on 3,000 drawn fits. All agreed.
- README.md's promises on timeouts (also on a full fitter), cold starts, moves, newcomers, long tails and raising the limit, in about 450 settings of 20 to 40 streams each. No miss went beyond what README.md allows. The promise on drift wasn't tried.
- Ramps, bursts, pauses, ties, changes of width, a million readings, the largest memory and 150 kinds.

In the cases below, the floor is 1, the other settings are the defaults, and the fitter is ordinary. A number s starts as 1. To roll n, replace s by 16807 × s mod 2147483647, and take s mod n. For each reading, k is a roll of 100, and then z is (the sum of twelve rolls of 1000, less 5994) / 1000.

### Bug 1: a kind that gets steadier loses its identifier
- **Input:** 3,000 readings of 200 + 30z, which begin 210.17, 225.05, 208.61. Then 5,000 of 200 + 6z. It's a service with one path, whose jitter has been fixed.
- **Right answer:** one hump, about 200 ± 6, that still has identifier 1. The kind never paused or moved, and there's no other. SPEC.md asks for stable identifiers, and rule 5 of NOTES.md says that a hump keeps its own. README.md excuses a pause or a move, but not this.
- **What it did:** after 3,200 readings it lists two humps at 200, with identifiers 2 and 1. After 3,500 only number 2 is left, so an alert on hump 1 goes quiet for good.
- **How often:** in 100 of 100 streams (s from 1 to 100). In 24 if the spread falls to 10, and in none if it falls to 15. A slow path with 20% of the readings, going from 30 to 3, lost it in 59. So does a long-tailed fitter on 100 × e^(0.4z) and then 100 × e^(0.05z). A kind that gets ten times wider lost it in about 1 of 10.

### Bug 2: a full fitter keeps retiring identifiers on a stream that never changes
- **Input:** 30,000 readings of 100 × (1 + k mod 6) + 5z. That's six steady kinds, under the default limit of 5.
- **Right answer:** two kinds share a hump, and once the fit has settled the five identifiers stay, as SPEC.md and rule 5 ask. README.md warns that a full fitter can retire one "if another kind arrives", but nothing arrives here, and the new fits are no better than the old.
- **What it did:** it keeps changing which two kinds share. The kind at 600 has identifier 7 after 5,000 readings, no hump of its own after 10,000, identifier 9 after 20,000, none after 25,000, and 11 after 30,000. The kind at 400 is 8 and later 10. Meanwhile hump 1 jumps between 450 and 550.
- **A smaller case:** with limit 2, a reading is 10, 100 or 190, as k mod 3 is 0, 1 or 2, plus 2z. In 20,000 readings, the kind at 10 is listed as 2, 4, 6, 8 and 10.
- **How often:** between readings 5,000 and 25,000, in 90 of 100 streams of six equal, evenly spaced kinds. With drawn shares and spacings, and one kind more than the limit, it was 14 of 100 at limit 5, 10 at limit 3 and 3 at limit 2. It happens on a long-tailed fitter too. With room for every kind, none of 200 such streams lost one.

### Known gaps that could hurt, for the owner to decide
- **A pause can cost an identifier much sooner than README.md's "a few hundred readings".** A kind with half of the readings lost its identifier in 8 of 100 streams after a pause of 75 readings, in 32 after 100, and in 69 after 150. None did after 50. So kinds that come in alternating batches of 100 get new identifiers all the time: 45 had been used after 10,000 readings.
- **A full fitter can all but hide a far kind.** With limit 2, a reading is 30,000 if k is below 3, 90 + 10z if it's below 23, and else 12 + 2z. After 10,000, the slow hump is 104 ± 64, and its 99th percentile is 253. Yet the timeouts are an eighth of its share, and nothing tells the caller. NOTES.md's rule on pulling from five spreads allows this, but README.md says only that the kinds "share a hump".
- **Lowering the limit to the number of humps puts their identifiers at risk,** as the second question in NOTES.md says. With three humps, and then a far newcomer with a sixth of the readings, one was retired in 85 of 100 streams. In the other 15, the newcomer took over an old identifier, so an alert would be watching another kind.
- **A long-tailed fitter splits a symmetric kind.** A lone 12 + 2z was listed as more than one hump in 62 of 100 streams after 5,000 readings, and in all of them after 20,000. README.md allows that for "other shapes", but the extra humps use up the limit.
