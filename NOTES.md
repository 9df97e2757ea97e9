# Notes

## Open questions
None.

## Rules that must always hold
1. Every spot of the project area is in exactly one square, however the squares are split, and no square reaches outside it.
2. Two squares that share an edge are never out for tracing at the same time.
3. Nobody reviews their own work.
4. A square is set aside exactly while some of its ground has lost its imagery and not regained it, and it's never counted as finished then.
5. After a mistake, more of a newcomer's work goes for review, unless all of it does already.
6. Right after a rejection that counts, no square with that tracer is finished without an approval.
7. A square that was picked for review, rejected or recalled is finished only by an approval.
8. Only lost imagery or a recall unfinishes a square.
9. Nobody is handed ground to trace that they were the last to reject, until it's approved.
10. Nobody is handed ground to review where a recall of their work took away their approval.
11. A crowded square never waits for tracing whole, unless it's too small to split.
12. A volunteer holds one square at a time.
13. Nobody who asks for the next square is told that there's no work while there's a square that the rules let them take. They're handed the most urgent one, with any that they skipped last.
14. A volunteer who chooses a square is handed that one or nothing, and never takes it from someone whose time isn't up.
15. Squares go in exactly the order below. So a square in a priority area goes before every square that's in no area as urgent, and multiplying every urgency by the same number changes nothing.
16. Losing or regaining pictures in part of one square doesn't take much longer because the project is large.

## Other rules
These are the rules that neither SPEC.md nor README.md gives.

### The map
- Tiles have zooms from 0 to 30. One that's listed twice in the project area counts once.
- Squares that meet only at a corner share no edge. The map joins at the 180th meridian, and not at the poles.
- A split goes one level down. The quarters aren't crowded until someone says so. A lower count takes back an earlier one, if the square hasn't been split yet.

### The order
- Squares that overlap a priority area go first, by the most urgent area that they overlap. Where that's the same, they go by the least of these, from the square's middle: the distance to the middle of an area of that urgency that it overlaps, and the distance to the nearest point of any more urgent area. Each distance is divided by its own area's urgency.
- Squares outside every area go by the least distance from their middle to the nearest point of an area, divided by its urgency.
- Ties are settled by the area that gave the least value. They go to the more urgent area, then to the square nearer its middle, then from north to south and from west to east. If several areas give a square its least value, the one that does best in a tie counts.
- That one order holds wherever squares are handed out or listed, even in a project from an older save. Tracing and reviews share it, so an urgent square to trace goes before a distant review.

### Assignments
- An assignment runs out at the moment that it's due. A late or repeated report is refused.
- A square still counts as skipped if the volunteer has chosen it since. Its quarters don't count as skipped.
- A choice that gives no assignment is no error, and isn't remembered.
- `Choose` takes back the squares whose time is up before it looks at the choice. That includes the chooser's own, who may be handed it again with a new ticket. If it splits the chosen square, the answer is no assignment.

### Reviews
- Everyone's first square is reviewed, and then 25% of a newcomer's and 10% of an experienced volunteer's, evenly spaced. A square that isn't picked, and isn't owed a review, is finished at once.
- A rejection adds 30 points to the tracer's share, up to 100 extra, and each approval takes back 10. Experienced volunteers' mistakes count too.
- Reviewers don't edit, so a review holds back no neighbor.
- Someone who's made a newcomer keeps the review that they hold. They may renew it, and their verdict counts.
- The earlier approver of a square that `RecallRegion` recalled may review it again.

### Imagery
- A square whose imagery is lost while it's out stays with its holder, and still holds back its neighbors if it's being traced.
- No outcome of a void assignment counts. That includes a report of bad imagery, since it may be about the old pictures.
- Ground may be regained in pieces of any size, in any order. Regaining ground that isn't lost does nothing, now or later.

### Older saves
- Some don't say who rejected a square, or which ground was lost. In them, anyone may repair a square that was already rejected, and a square that's set aside lacks pictures everywhere.
- Some don't say who approved a square. Their finished squares have no approver, and so are recalled as if nobody had reviewed them. Opening one recalls nothing for its earlier rejections.
