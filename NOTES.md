# Notes

## Open questions
- **Who says that a square is crowded?** The spec doesn't say, and the library has no maps. So either the server reports how many roads and buildings it counts there, or the square's tracer says so.
- **What if everyone who could review a square has worked on it?** It waits, unfinished, until another experienced volunteer comes. A very small team will notice this.
- **Do an experienced volunteer's mistakes count too?** The spec names only newcomers. Here they count for everyone, and a newcomer starts from a higher share of reviews.

## Rules that must always hold
1. Every spot of the project area is in exactly one square, however the squares are split, and no square reaches outside it.
2. Two squares that share an edge are never out for tracing at the same time.
3. Nobody reviews their own work.
4. A square without usable imagery is never counted as finished.
5. After a mistake, more of a newcomer's work goes for review, unless all of it does already.
6. Nobody is told that there's no work while there's a square that they could take.
