# Reviews

## 2027-01-09, at b8e1774
Two bugs, and in both a kind that keeps coming loses its identifier. No code was changed.

**What was tried,** through a caller that isn't committed, on both sorts of fitter:
- 10,000 hostile streams, with floors from 1e-50 to 1e100, readings up to 1e100 in size, sorted and repeated values, and the limit set along the way. None panicked or was slow.
- Percentiles, memberships, boundaries and `likeliest` against the formulas and each other, on 3,000 drawn fits. All agreed.
- README.md's promises on timeouts (also on a full fitter), cold starts, moves, newcomers, long tails and raising the limit, in about 450 settings of 20 to 40 streams each. No miss went beyond what README.md allows. The promise on drift wasn't tried.
- Ramps, bursts, pauses, ties, changes of width, a million readings, the largest memory and 150 kinds.

In the cases below, the floor is 1, the other settings are the defaults, and the fitter is ordinary. A number s starts as 1. To roll n, replace s by 16807 × s mod 2147483647, and take s mod n. For each reading, k is a roll of 100, and then z is (the sum of twelve rolls of 1000, less 5994) / 1000.

### Bug 1: a kind that gets steadier loses its identifier
- **Input:** 3,000 readings of 200 + 30z, which begin 210.17, 225.05, 208.61. Then 5,000 of 200 + 6z. It's a service with one path, whose jitter has been fixed.
- **Right answer:** one hump, about 200 ± 6, that still has identifier 1. The kind never paused or moved, and there's no other. SPEC.md asks for stable identifiers, and rule 5 of NOTES.md says that a hump keeps its own. README.md excuses a pause or a move, but not this.
- **What it did:** after 3,200 readings it lists two humps at 200, with identifiers 2 and 1. After 3,500 only number 2 is left, so an alert on hump 1 goes quiet for good.
- **How often:** in 100 of 100 streams (s from 1 to 100). In 24 if the spread falls to 10, and in none if it falls to 15. A slow path with 20% of the readings, going from 30 to 3, lost it in 59. So does a long-tailed fitter on 100 × e^(0.4z) and then 100 × e^(0.05z). A kind that gets ten times wider lost it in about 1 of 10.

### Bug 2: a full fitter keeps retiring identifiers on a stream that never changes
- **Input:** 30,000 readings of 100 × (1 + k mod 6) + 5z. That's six steady kinds, under the default limit of 5.
- **Right answer:** two kinds share a hump, and once the fit has settled the five identifiers stay, as SPEC.md and rule 5 ask. README.md warns that a full fitter can retire one "if another kind arrives", but nothing arrives here, and the new fits are no better than the old.
- **What it did:** it keeps changing which two kinds share. The kind at 600 has identifier 7 after 5,000 readings, no hump of its own after 10,000, identifier 9 after 20,000, none after 25,000, and 11 after 30,000. The kind at 400 is 8 and later 10. Meanwhile hump 1 jumps between 450 and 550.
- **A smaller case:** with limit 2, a reading is 10, 100 or 190, as k mod 3 is 0, 1 or 2, plus 2z. In 20,000 readings, the kind at 10 is listed as 2, 4, 6, 8 and 10.
- **How often:** between readings 5,000 and 25,000, in 90 of 100 streams of six equal, evenly spaced kinds. With drawn shares and spacings, and one kind more than the limit, it was 14 of 100 at limit 5, 10 at limit 3 and 3 at limit 2. It happens on a long-tailed fitter too. With room for every kind, none of 200 such streams lost one.

### Known gaps that could hurt, for the owner to decide
- **A pause can cost an identifier much sooner than README.md's "a few hundred readings".** A kind with half of the readings lost its identifier in 8 of 100 streams after a pause of 75 readings, in 32 after 100, and in 69 after 150. None did after 50. So kinds that come in alternating batches of 100 get new identifiers all the time: 45 had been used after 10,000 readings.
- **A full fitter can all but hide a far kind.** With limit 2, a reading is 30,000 if k is below 3, 90 + 10z if it's below 23, and else 12 + 2z. After 10,000, the slow hump is 104 ± 64, and its 99th percentile is 253. Yet the timeouts are an eighth of its share, and nothing tells the caller. NOTES.md's rule on pulling from five spreads allows this, but README.md says only that the kinds "share a hump".
- **Lowering the limit to the number of humps puts their identifiers at risk,** as the second question in NOTES.md says. With three humps, and then a far newcomer with a sixth of the readings, one was retired in 85 of 100 streams. In the other 15, the newcomer took over an old identifier, so an alert would be watching another kind.
- **A long-tailed fitter splits a symmetric kind.** A lone 12 + 2z was listed as more than one hump in 62 of 100 streams after 5,000 readings, and in all of them after 20,000. README.md allows that for "other shapes", but the extra humps use up the limit.

## 2027-01-09, second review, at 0586c31
Two more bugs, and in both a kind that keeps coming vanishes from the list and loses its identifier. No code was changed, so the first review's bugs are still open.

**What was tried,** through a caller that isn't committed, in 40 to 400 streams for most settings:
- The promise on drift, which the first review left out. With just two kinds and room under the limit, it held at three paces, with other floors, memories and widths, and on a long-tailed fitter.
- Drift together with a third kind, timeouts, a newcomer or a full fitter. Also a small hump that drifts, and two that drift together.
- Shares that rise, fall, trade places or cycle, kinds that come on a schedule, and readings that follow the one before.
- These showed nothing wrong: bursts of 10 to 50 timeouts, a spike of zeros, whole-number readings, steady kinds with memories of 256 and 100,000, a stream that is mirrored, scaled or shifted, and the extreme limits. Nothing panicked. The slowest run took 7 s, for 30,000 readings over 90 powers of ten with limit 1,000.

The rolls of k and z are as in the first review, i counts the readings from 1, and "of 100" means s from 1 to 100. The fitter is ordinary, with the default settings, unless a case says otherwise. Python's generator gave much the same rates for the four main inputs.

### Bug 3: the promise on drift fails with a third kind, a full fitter or a few timeouts
- **Input:** floor 0.1, and 26,000 readings. A reading is 65 + z if k is 0, 100 + z if k is from 1 to 5, and else 50 + z − max(i − 6000, 0) / 150. They begin 50.339, 50.835, 50.287. It's the stream of tests/drifting.tests, with a steady 5% kind added far from the others.
- **Right answer:** the 1% kind at 65 keeps its identifier, 3. Rule 12 of NOTES.md says so, and README.md promises it in 98 of 100 streams, for this share, distance, pace and length. It sets no condition on other kinds, the `limit` or timeouts.
- **What it did:** after 20,757 readings only two humps are listed, and none is at 65. After 21,478 that kind is back, as number 4.
- **How often:** it lost its identifier in 98 of 100 streams, and in 53 by reading 12,000. In 26, a hump was missing at the end. With a spread in 1,000 readings for the pace, it's still 59. It's 93 if the third kind has 3%, and 8 if it has 10%. It's none without the drift, or with the third kind at 1,000.
- **On a full fitter:** leave out the third kind, and use limit 2. Humps 1 and 2 are right after 6,000 readings. From 6,574 to the end there's only a hump 3, so both identifiers are gone, and `memberships(65)` gives it probability 1 when it's at −82 ± 1.2. The rare kind lost its identifier in 96 of 100 streams, and the common one in 69. In 78, only one hump was listed at the end. With limit 3, none lost one.
- **With timeouts:** leave out the third kind, and after reading 6,000 make every 500th one 30,000. The rare kind lost its identifier in 24 of 100 streams, or in 5 with every 2,000th. Identifiers can also change kinds, so an alert watches the wrong one. With s = 55, the common kind is 1 and the rare one 2 after 6,000 readings. After 13,411 the common kind is 2, and at the end the rare one is 1.

### Bug 4: a kind that becomes rarer is dropped while its readings still come
- **Input:** floor 1, s = 4, and 10,000 readings. A reading is 90 + 10z if k is below 50, and else 12 + 2z. After reading 5,000, it's slow only if k is below 2. It's a cache that has warmed up.
- **Right answer:** the slow hump keeps identifier 1, and its share falls to 2%, as SPEC.md's stable identifiers and rule 5 ask. It never moves, and a steady 2% kind keeps its identifier. README.md excuses a pause of a few hundred readings, but 11 slow ones come between 5,000 and the drop, and the longest gap is 101.
- **What it did:** from reading 5,428 it lists only the fast hump, with all of the share. After 6,185 the slow kind is back, as number 3.
- **How often:** in 56 of 100 streams, or 76 on a long-tailed fitter, or 53 with a memory of 100,000. From 50% to 3% it's 30, to 5% it's 9, and to 10% it's none. From 20% to 2% it's 22. This may be related to the first review's gap on pauses.

### Known gaps that could hurt, for the owner to decide
- **A rare kind that comes on a schedule is almost never found.** With floor 1, every 150th reading is 2000 + 100z, and the rest are 12 + 2z. After 50,000 readings, 333 of them slow, the only hump is 12 ± 2. It was listed in 1 of 100 streams, but in 99 after just 10,000 if the same share came at random. Every 100th reading is found, and every 128th mostly isn't. NOTES.md's "three similar readings among the last 256" allows this, but README.md's table gives 3,300 readings for an even rarer kind.
- **A lone kind whose readings follow each other keeps being split and renamed.** With floor 1, x starts as 0 and becomes 0.97x + 0.24z for each reading, which is 200 + 10x. In 20,000 readings it's listed as 1, 3, 5 and then 6, with a second hump now and then. Identifier 1 was lost in 86 of 100 streams, in 22 with 0.9x + 0.44z, and in none with 0.8x + 0.6z. Response times under load behave like this, and README.md doesn't say that its promises need independent readings.
- **A common kind's move can cost a full fitter the other kind's identifier too.** With floor 1 and limit 2, a reading is 400 + 30z if k is below 2, and else 12 + 2z, which becomes 62 + 2z after reading 6,000. By 11,000, the kind at 400 had a new identifier in 25 of 100 streams, and in none with limit 5. README.md warns only of a kind that arrives.
