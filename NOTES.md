# Notes

## Open questions
None.

## Rules that must always hold
1. Every spot of the project area is in exactly one square, however the squares are split, and no square reaches outside it.
2. Two squares that share an edge are never out for tracing at the same time.
3. Nobody reviews their own work.
4. A square without usable imagery is never counted as finished.
5. After a mistake, more of a newcomer's work goes for review, unless all of it does already.
6. Nobody who asks for the next square is told that there's no work while there's a square that they could take, and they're handed the most urgent one, with any that they skipped last. A repair or a review that's closed to them isn't a square that they could take.
7. A square that was picked for review, rejected or recalled is finished only by an approval.
8. Only lost imagery or a recall unfinishes a square.
9. A crowded square never waits for tracing whole, unless it's too small to split.
10. A volunteer holds one square at a time.
11. Nobody is handed ground to trace that they were the last to reject, until it's approved.
12. A square is set aside exactly while some of its ground has been lost and not regained since, and so is never finished then.
13. Right after a rejection that counts, no square with that tracer is finished without an approval.
14. Nobody is handed ground to review where a recall of their work took away their approval.
15. A volunteer who chooses a square is handed that one or nothing.
16. Choosing never takes a square from someone whose time isn't up.
17. Squares go in exactly the order that the rules give, so multiplying every urgency by the same number never changes it.
18. A square in a priority area goes before every square that's in no area as urgent.
19. Losing or regaining pictures in part of one square doesn't take much longer because the project is large.

## Other rules
- The project area is any set of tiles of zoom 0 to 30. One that's listed twice counts once, and one that lies inside another is refused.
- Squares that meet only at a corner share no edge. Squares on either side of the 180th meridian do.
- Squares that overlap a priority area go first, by the most urgent area that they overlap. Where that's the same, they go by the least of these, from the square's middle: the distance to the middle of an area of that urgency that it overlaps, and the distance to the nearest point of any more urgent area. Each distance is divided by its own area's urgency.
- Squares outside every area go by the least distance from their middle to the nearest point of an area, divided by its urgency.
- Ties are settled by the area that gave the least value. They go to the more urgent area, then to the square nearer its middle, then from north to south and from west to east. If several areas give a square its least value, the one that does best in a tie counts.
- That order holds wherever squares are handed out or listed, and in projects opened from older saves.
- Tracing and reviews share that one order, so an urgent square to trace goes before a distant review.
- `Next` hands a volunteer a square that they skipped only if there's nothing else, even if they've chosen it since. Its quarters don't count as skipped, and nor does a void assignment.
- `Choose` ignores urgency and skips, and no other rule. So it gives no assignment for tracing beside a square that's being traced, or for a repair or a review that's closed to the volunteer. That's no error, and the choice isn't remembered.
- A chosen square is an ordinary assignment, of whichever task the square is waiting for. Someone who holds that square already gets the same assignment back with no more time, even if it's void. Someone who holds another keeps it, and gets no assignment.
- `Choose` refuses an unknown volunteer, a tile that isn't on the map, and a tile that isn't a square when the call is made, in that order, and then takes nothing back.
- Otherwise it first takes back every square whose time is up, the chooser's too, who may be handed it again with a new ticket. If that splits the chosen square, the answer is no assignment.
- An assignment runs out at the moment that it's due. A late or repeated report is refused.
- Only experienced volunteers are given reviews. Reviewers don't edit, so a review holds back no neighbor.
- Someone who's made a newcomer keeps the review that they hold. They may renew it, and their verdict counts.
- Anyone who was handed a square to trace counts as an author of it and of its quarters, even if they skipped it or ran out of time.
- Everyone's first square is reviewed, and then 25% of a newcomer's and 10% of an experienced volunteer's, evenly spaced. A square that isn't picked, and isn't owed a review, is finished at once.
- A rejection adds 30 points to the share of whoever last traced the square, up to 100 extra, and their next square is reviewed. Each approval takes back 10. Experienced volunteers' mistakes count too.
- If every experienced volunteer is an author of a square, or barred from reviewing it, its review waits for another.
- A rejected square, and any square split from it, goes for repair to anyone but whoever last rejected it, who may still review it. That lasts through skips, expiry, lost imagery and changes of experience. It ends for a square when that square is approved, or passes to the next reviewer who rejects it. A void rejection doesn't count.
- A rejected square or its quarters are reviewed every time until they're approved.
- A review stays due after lost imagery, so the fresh tracing is reviewed whoever does it.
- A square's tracer is whoever last reported it traced, not counting void reports. That lasts through rejection and lost imagery, and quarters inherit it.
- A square that an approval finished has an approver for as long as it stays finished. `Progress` counts those squares as approved, and as finished too.
- Only finished squares are recalled. One loses any approval, and is then like any square that was picked for review, so it isn't split and its tracer answers for the verdict. A recall changes no assignment, nobody's share, and nobody's next review.
- A rejection that isn't void recalls every finished square that has the same tracer and no approver, even if the tracer is experienced or the rejected square was itself recalled.
- `RecallRegion` recalls every finished square that its region overlaps, approved or not. The earlier approver may review it again.
- `RecallWork` recalls every finished square that has the volunteer as its tracer and no approver, or has them as its approver. On just the squares where it takes away their approval, and their quarters, they're barred from reviewing for good. They may still trace there and review elsewhere, and they keep any assignment that they hold.
- `RecallRegion` and `RecallWork` return the squares that they recalled, most urgent first. Recalling nothing is no error.
- Either the server or the tracer may say that a square is crowded. The server does so by its count of roads and buildings.
- A split goes one level down. The quarters aren't crowded until someone says so. A lower count takes back an earlier one, if the square hasn't been split yet.
- A square that's set aside lacks pictures for just the ground that was lost. `LoseImagery` adds the part of it that the region covers, and a volunteer's report of bad imagery adds all of it.
- `RegainImagery` clears the ground that its region covers, whatever the sizes and the order of the pieces. Ground that's lost again has to be regained again. Regaining ground that isn't lost does nothing, now or later.
- When no lost ground is left, the square is traced afresh. Until then, all of it is set aside, and `Progress` counts all of it as without imagery.
- A square whose imagery is lost while it's out stays with its holder, and still holds back its neighbors if it's being traced. The assignment is void, even if imagery comes back.
- A void assignment's report of bad imagery doesn't count, since it may be about the old pictures.
- Saves have no checksum, so damage that leaves a valid project is restored as if it were right.
- Older saves don't say who rejected a square, or which ground was lost. In them, anyone may repair a square that was already rejected, and a square that's set aside lacks pictures everywhere.
- Older saves don't say who approved a square. Their finished squares have no approver, and so are recalled as if nobody had reviewed them. Opening one recalls nothing for its earlier rejections.
