# Reviews
Bugs 1 to 4 have since been fixed, and coverage now grows from an urgent place inside a wider area. The other points for the owner stand.

## 2027-01-08, of a3620b5
Tiles are written zoom/x/y. Everything was run from Go, with the default settings unless it says otherwise.

### Bugs
**1. With large urgencies, a far square goes before a near one.** Urgency may be any number from 1 up, so a server could use the number of people in a town.
- Input: a project of 18/62/50 and 18/151/50. The priority areas are 18/50/50 with urgency 100,000, and 18/150/50 with urgency 90,000. A volunteer calls `Next`.
- Right answer: 18/151/50. NOTES.md orders squares by the distance from their middle to an area, divided by its urgency. That's 0.5 squares / 90,000 for this one, and 11.5 / 100,000, about 20 times as much, for the other.
- What it did: it handed out 18/62/50. With urgencies of 10 and 9, which have the same ratio, it hands out 18/151/50.
- The harm: take those two areas and all the zoom 18 squares with x below 200 and y below 100, and have 300 newcomers call `Next`. Urgencies of 10 and 9 send 163 to the first town and 137 to the second. 100,000 and 90,000 send 261 and 39, and 1,000,000 and 900,000 send 299 and 1. No error is given. Smaller squares show it sooner: at zoom 20, 10,000 and 9,000 already send 177 and 123.

**2. Pictures that come in small tiles take minutes to report in a large project.** The owner's ticket on stuck squares says that their pictures come in tiles smaller than the squares.
- Input: the 99,856 squares of zoom 16 with x and y below 316, and `LoseImagery` of 0/0/0. Then `RegainImagery` for each of the 16 tiles of zoom 18 in the first 10,000 squares, row by row.
- Right answer: seconds at most. Each of the 160,000 calls touches one square, and such a call takes about 1 µs in a project of 100 squares.
- What it did: it freed the right squares, but took 104 s, or 0.65 ms a call. At that rate the whole project takes 17 minutes. Losing the same tiles with `LoseImagery` took 114 s. README.md warns of "at least 0.2 ms" a call for `RegainImagery`, and says nothing of `LoseImagery`.

### For the owner to decide
Each of these follows README.md or NOTES.md, but could hurt a user. Each was seen.
- **A look can leave a square with no reviewer.** Both experienced volunteers choose a square and skip it at once, and a newcomer then traces it. Neither is offered the review, so it waits until there's a third. This is likelier now that people click on their own village.
- **A careless reviewer can approve the same square again.** 2 approves A. The server calls `RecallRegion` on A, and then `RecallWork` on 2. That bars 2 from nothing, so 2 chooses A and approves it again. A review that 2 holds during `RecallWork` also still finishes its square.
- **A mistake's extra share can be gone before the newcomer traces again.** A newcomer traces 12 squares, and the first is rejected, which recalls their unreviewed work. Three approvals of that older work take their share from 55% back to 25%. Their next square is reviewed, and then one in four, as if there had been no mistake.
- **Nothing limits how long a square is held.** A chosen square was renewed every hour for 30 days, and its neighbor was still held back. One `Next` with the clock a year ahead also holds its square for that year, unless it's reported.
- **Damage to a save can go unnoticed.** Of 300,000 saves that were cut short or had a byte or two overwritten, `Restore` accepted 3%, counting those where the byte kept its value. The owner has already decided against a checksum.

### Tried, with nothing else found
- 750,000 random calls in 1,500 projects, against a model written for this review. It compared the answers, the whole list of squares and the progress. The projects had mixed sizes, zooms from 0 to 30, the poles and the 180th meridian, urgencies up to 4, extreme volunteer ids, stale tickets, a clock that went back, and restarts.
- 2,000 saves of random projects, made by five earlier versions back to the first. Each opened with the same squares, stages and assignments, and could be finished.
- Those saves with bytes changed or cut short. None aborted the library, and every one that was cut short was refused.
- The longest lease at the earliest and latest times, 1,000,000 squares with 1,000 volunteers, and 9,000 rounds of saving and restoring, in which memory didn't grow.

## 2027-01-08, of a85520a
A second review of the same code, which looked where the first didn't. It found no new wrong answer, and two more slow cases. Both need input at the large end of what a server could have. Bugs 1 and 2 are still open, so the numbers go on from there. Everything was run from a Go module of its own, against a release build.

### Bugs
**3. With thousands of squares out, `Next` stalls the project.** SPEC.md speaks of hundreds of volunteers, but README.md gives costs for 49,000 squares out, and a square also stays out after its volunteer has gone home.
- Input: the 99,856 squares of zoom 16 with x and y below 316, and the priority area 16/158/158 with urgency 1. Then 5,000 newcomers each call `Next` once, with the same time.
- Right answer: a second or so. Handing out the same 5,000 assignments by `Choose` takes 0.17 s. README.md says that `Next` takes "0.2 ms at the start" with 1,000 volunteers, and doesn't warn that more of them cost more.
- What it did: it took 88 s, and 134 s in another run. Every other call on the project waits its turn meanwhile. Twice the volunteers take about eight times as long:

| Volunteers | Handing each a square | Each `Next` after that |
|-|-|-|
| 500 | 0.1 s | 0.6 ms |
| 1,000 | 0.8 s | 2 ms |
| 2,000 | 5.6 s | 8 ms |
| 5,000 | 88 s | 60 ms |

**4. Losing a large square's pictures in small tiles takes minutes.** Unlike bug 2, this happens in a project of one square, as when the server reports clouds before it has split anything.
- Input: a project of the one square 11/0/0. Then `LoseImagery` for each of its 262,144 tiles of zoom 20, row by row.
- Right answer: about a second. Regaining the same tiles in the same order takes 0.7 s. README.md warns of a cost by the piece only for `RegainImagery`.
- What it did: it set the square aside, but took 109 s. The 65,536 tiles of 12/0/0 took 6.4 s, and the 4,096 of 14/0/0 took 0.03 s.

### For the owner to decide
None of these breaks README.md or NOTES.md, but each could hurt a user. Each was seen.
- **A wide priority area stops coverage from growing outward from an urgent place inside it.** The project is the 4,096 squares of zoom 16 in 10/0/0. That whole flood zone has urgency 1, and a hospital at 16/5/5 has urgency 100. The hospital goes first, and then work jumps to the middle of the zone, at 16/31/31. The hospital's neighbor 16/6/5 is 3,778th.
- **One newcomer can set the whole project aside.** They reported bad imagery on all 900 squares, one after another. Nobody reviews such reports, their share stayed at 25%, and `RecallWork` undid none of it. `Squares` doesn't say who set a square aside, so the server needs its own record to tell these from real clouds.
- **A report about old pictures can set a square aside after the new ones have come.** 1 is handed a clouded square that the server hadn't reported as lost. New pictures come, and the server calls `RegainImagery`, which does nothing. 1 then reports bad imagery, and the square is set aside until the server regains it a second time.
- **Calling a large square crowded costs a reviewer all of that ground.** In a project of 12/8/8, the only experienced volunteer is handed it and reports it crowded, without drawing anything. A newcomer splits it down to 256 squares and traces them all. All 64 reviews then wait for another experienced volunteer.
- **A delayed split hands out a quarter before the server can count it.** The server counts 50,000 features in 16/8/8 while it's out, so `SetFeatures` returns no quarters. When its time is up, one `Next` both splits it and hands out 17/16/16. No call returns the quarters of such a split, so the server has to look for them in `Squares`.
- **A server that vendors its modules can't build.** After README.md's `go mod edit`, `go mod vendor` leaves out the generated C files, and `go build` fails for want of dispatcher.h. Without vendoring it builds.

### Tried, with nothing else found
- The order of 900 random projects against exact fractions, with urgencies up to 100, mixed sizes, shuffled areas, nested priority areas and the 180th meridian. Of 300 more with urgencies up to 1,000, 6 were out of order, so bug 1 seems to begin lower than README.md's "thousands".
- Whole mapathons of 20, 300 and 1,000 volunteers, in dense towns split into as many as 20,601 squares, with skips and rejections. Every square was finished. One of 143,628 squares was stopped after 135,000 calls, when `Next` took about 6 ms.
- 200 projects played at once and restored on other threads, each of which ended with the same save as when played alone. Also `Close` during other calls, and empty lists at 3,000 depths of Go's stack. All passed Go's race detector, its strict cgo checks and AddressSanitizer.
- 20,000 projects open at once, and 40,000 rounds of refused and accepted calls, in which memory didn't grow.
- Good saves that `Restore` might refuse: a square with 70,000 authors, 99,856 skips, 3,000 holes of zoom 30 in the world's lost ground, 90,000 priority areas of the largest urgency, and one tile split into 1,048,576 squares. Each opened, and saved the same bytes again.
- Going back to an earlier version. The two from before recalls and before lost ground refuse today's saves, and so drop nothing unnoticed.
- Volunteer ids and tiles in patterns that might collide in a hash table. None was slow.
