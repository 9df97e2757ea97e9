# Reviews

## 2027-01-08, of a3620b5
Tiles are written zoom/x/y. Everything was run from Go, with the default settings unless it says otherwise.

### Bugs
**1. With large urgencies, a far square goes before a near one.** Urgency may be any number from 1 up, so a server could use the number of people in a town.
- Input: a project of 18/62/50 and 18/151/50. The priority areas are 18/50/50 with urgency 100,000, and 18/150/50 with urgency 90,000. A volunteer calls `Next`.
- Right answer: 18/151/50. NOTES.md orders squares by the distance from their middle to an area, divided by its urgency. That's 0.5 squares / 90,000 for this one, and 11.5 / 100,000, about 20 times as much, for the other.
- What it did: it handed out 18/62/50. With urgencies of 10 and 9, which have the same ratio, it hands out 18/151/50.
- The harm: take those two areas and all the zoom 18 squares with x below 200 and y below 100, and have 300 newcomers call `Next`. Urgencies of 10 and 9 send 163 to the first town and 137 to the second. 100,000 and 90,000 send 261 and 39, and 1,000,000 and 900,000 send 299 and 1. No error is given. Smaller squares show it sooner: at zoom 20, 10,000 and 9,000 already send 177 and 123.

**2. Pictures that come in small tiles take minutes to report in a large project.** The owner's ticket on stuck squares says that their pictures come in tiles smaller than the squares.
- Input: the 99,856 squares of zoom 16 with x and y below 316, and `LoseImagery` of 0/0/0. Then `RegainImagery` for each of the 16 tiles of zoom 18 in the first 10,000 squares, row by row.
- Right answer: seconds at most. Each of the 160,000 calls touches one square, and such a call takes about 1 µs in a project of 100 squares.
- What it did: it freed the right squares, but took 104 s, or 0.65 ms a call. At that rate the whole project takes 17 minutes. Losing the same tiles with `LoseImagery` took 114 s. README.md warns of "at least 0.2 ms" a call for `RegainImagery`, and says nothing of `LoseImagery`.

### For the owner to decide
Each of these follows README.md or NOTES.md, but could hurt a user. Each was seen.
- **A look can leave a square with no reviewer.** Both experienced volunteers choose a square and skip it at once, and a newcomer then traces it. Neither is offered the review, so it waits until there's a third. This is likelier now that people click on their own village.
- **A careless reviewer can approve the same square again.** 2 approves A. The server calls `RecallRegion` on A, and then `RecallWork` on 2. That bars 2 from nothing, so 2 chooses A and approves it again. A review that 2 holds during `RecallWork` also still finishes its square.
- **A mistake's extra share can be gone before the newcomer traces again.** A newcomer traces 12 squares, and the first is rejected, which recalls their unreviewed work. Three approvals of that older work take their share from 55% back to 25%. Their next square is reviewed, and then one in four, as if there had been no mistake.
- **Nothing limits how long a square is held.** A chosen square was renewed every hour for 30 days, and its neighbor was still held back. One `Next` with the clock a year ahead also holds its square for that year, unless it's reported.
- **Damage to a save can go unnoticed.** Of 300,000 saves that were cut short or had a byte or two overwritten, `Restore` accepted 3%, counting those where the byte kept its value. The owner has already decided against a checksum.

### Tried, with nothing else found
- 750,000 random calls in 1,500 projects, against a model written for this review. It compared the answers, the whole list of squares and the progress. The projects had mixed sizes, zooms from 0 to 30, the poles and the 180th meridian, urgencies up to 4, extreme volunteer ids, stale tickets, a clock that went back, and restarts.
- 2,000 saves of random projects, made by five earlier versions back to the first. Each opened with the same squares, stages and assignments, and could be finished.
- Those saves with bytes changed or cut short. None aborted the library, and every one that was cut short was refused.
- The longest lease at the earliest and latest times, 1,000,000 squares with 1,000 volunteers, and 9,000 rounds of saving and restoring, in which memory didn't grow.
