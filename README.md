# Map Square Dispatcher

After a flood, hundreds of volunteers trace roads and buildings from aerial pictures. This library tells your Go server which square of the map each of them should work on next. Your server keeps the maps, the accounts and the clock. The library is written in Stet, whose compiler proves its main rules.

You give it the project area as web map tiles, which are numbered by zoom, x and y, and those become the first squares. It hands them out starting from the priority areas that you name, and never has two people tracing along the same border. If your server or a volunteer finds a square too crowded with roads and buildings, it's split into quarters.

A share of each volunteer's squares go to an experienced volunteer for review. An approval finishes the square. A rejection sends it back to be traced again, and brings more of that volunteer's work up for review. Your server can also recall finished squares for a second look, and set aside those whose pictures are unusable.

## Running it
You need Stet, a C compiler and Go 1.22 or later. First build the library, in this folder:

    stet release dispatcher.stet --lib c -o hosts/go/lib

Then make a Go module in a folder of your own. Write the path of this folder in place of DIR.

    go mod init mapathon
    go mod edit -require=dispatcher@v0.0.0 -replace=dispatcher=DIR/hosts/go

Save this program there as main.go. It takes one square through tracing and review.

```go
package main

import (
	"fmt"
	"log"
	"time"

	"dispatcher"
)

func main() {
	town := dispatcher.Tile{Zoom: 14, X: 12304, Y: 7063}
	fields := dispatcher.Tile{Zoom: 14, X: 12303, Y: 7063}
	project, err := dispatcher.New([]dispatcher.Tile{fields, town}, dispatcher.DefaultSettings())
	check(err)
	defer project.Close()

	// The town is urgent, so it goes before the fields.
	check(project.SetPriorities([]dispatcher.PriorityArea{{Tile: town, Urgency: 1}}))

	// Volunteers are known by the ids of your own accounts.
	const nia, eva = 7, 8
	check(project.SetVolunteer(nia, dispatcher.Newcomer))
	check(project.SetVolunteer(eva, dispatcher.Experienced))

	// Nia traces the town. Everyone's first square is reviewed, so Eva is handed it next.
	doNext(project, nia, dispatcher.Traced)
	doNext(project, eva, dispatcher.Approved)
}

// doNext gets a volunteer their next assignment, and reports how it ended.
func doNext(project *dispatcher.Dispatcher, id dispatcher.VolunteerID, outcome dispatcher.Outcome) {
	work, err := project.Next(id, time.Now())
	check(err)
	if work == nil {
		fmt.Printf("There's nothing for volunteer %d just now.\n", id)
		return
	}

	// A real server would show the volunteer the square here, and wait for their answer.
	stage, err := project.Report(work.Ticket, outcome, time.Now())
	check(err)
	fmt.Printf("Volunteer %d was handed %v to %s. Its stage is now %s.\n", id, work.Tile, work.Task, stage)
}

func check(err error) {
	if err != nil {
		log.Fatal(err)
	}
}
```

Run it with `go run .`, and it prints:

```text
Volunteer 7 was handed {14 12304 7063} to trace. Its stage is now to_review.
Volunteer 8 was handed {14 12304 7063} to review. Its stage is now finished.
```

For a larger example, run `go run ./cmd/flood` in hosts/go. It has a dozen volunteers map a town, and draws the map as it fills in.

These are the calls on a project. `go doc -all` in hosts/go describes each one, and [NOTES.md](NOTES.md) has the finer rules.

| To | Call |
|-|-|
| Say what's urgent, and who's helping | `SetPriorities`, `SetVolunteer` |
| Say what's crowded, or clouded | `SetFeatures`, `LoseImagery`, `RegainImagery` |
| Hand out work, and get it back | `Next`, `Choose`, `Report`, `Renew`, `Expire` |
| Send finished work back for review, as a rejection also does | `RecallRegion`, `RecallWork` |
| Show how it's going | `Squares`, `Progress`, `ReviewPercent` |
| Survive a restart | `Save`, `Restore` |

## What your server has to know
The rules reach the real map only if your server does its part.
- Accept a volunteer's edits only in their square, and only until it's reported or `Due`.
- Store what `Save` returns before you answer the volunteer, since an earlier save doesn't know of later assignments.
- Keep saves where damage would be noticed. They have no checksum, so damage that leaves a valid project is restored as if it were right.

The library also has these limits.
- Anyone who was handed ground to trace can never review it, even if they only looked at it, ran out of time or called it crowded. With few experienced volunteers, that can leave a review waiting for another to join.
- If you doubt both a volunteer and a region, call `RecallWork` before `RecallRegion`. `RecallWork` bars them from reviewing only where their approval still stands, and `RecallRegion` takes approvals away. A review that the volunteer holds at the time still counts.
- Approvals of a volunteer's older work can use up the extra share of reviews that a mistake brought, before they trace again. Their next square is reviewed even so.
- Nothing limits renewals, so a volunteer can keep a square, and hold back its neighbors, for as long as your server renews it.
- Nobody reviews a report of bad imagery, even one about pictures that have since been replaced. Only `RegainImagery` undoes it.
- A crowded square that's out, traced or set aside isn't split until it next waits for tracing. No call returns the quarters of such a split, so you have to find them in `Squares`.
- A server that uses `go mod vendor` can't build, because that leaves out the library's generated C files.
- Saves from earlier releases still open, but releases from before recalls can't read this one's.

## What it costs
These were measured from Go, with a release build and 100,000 squares. Such a project takes about 40 MB of memory, and its save takes 5 MB. Calls on one project take turns, so a slow call keeps the others waiting.

| Call | When | About |
|-|-|-|
| `Next` | At the start, with up to 1,000 squares out | 0.05 ms or less |
| | With 5,000 out | 0.3 ms |
| | With 20,000 out | 5 ms |
| | When no work is left for the volunteer | 4 to 8 ms |
| `Choose` | With 1,000 squares out | 0.01 ms |
| | With 49,000 out | 0.4 ms |
| `Expire` | Taking back 1,000 squares | 0.2 ms |
| | Splitting them all too, with 100 priority areas | 7 ms |
| `LoseImagery`, `RegainImagery` | For part of one square | 0.001 ms |
| | For the whole project | 7 ms |
| `RecallWork`, or `Report` of a rejection | Recalling a few dozen squares | 0.2 ms |
| `RecallRegion` | Recalling 75,000 squares, with 1 or 100 priority areas | 20 or 90 ms |
| `SetPriorities` | With 1 or 100 priority areas | 30 or 120 ms |
| `Restore` | With 1 or 100 priority areas | 80 or 180 ms |
| `Save` | | 5 ms |
| `Squares` | | 15 ms |
| `Progress` | | 0.3 ms |

`Next` slows down because it passes over each more urgent square that the volunteer can't take. `Choose` costs by the squares that are out, and a call on a region by the squares that it reaches, whatever the size of the project.

`Next` and `Choose` also take back the squares whose time is up, so call `Expire` on a timer to keep that work from building up. Each priority area adds to the cost of putting squares in order, so give an urgent place as a few large tiles.

## What's proved
What's proved holds for any sequence of calls on a project. The proofs stop at the Stet library's exports, so none covers the Go package that converts their values. [What's only tested](#whats-only-tested) lists what else they leave out.

The four rules of [SPEC.md](SPEC.md) are proved.
1. **The squares cover the project area exactly once.** However they're split, every spot of the area is in just one square, and no square reaches outside it.
2. **Squares that share an edge are never out for tracing at the same time,** whatever their sizes. Two squares count as sharing one just if they really do.
3. **Nobody reviews their own work.** Nobody is given ground to review that they were ever given to trace, even before a split.
4. **A square without usable imagery is never counted as finished.** It's set aside exactly while some of its ground has lost its pictures and not regained them.

So are the finer rules below. In them, "most urgent first" means the order in NOTES.md, and an assignment is *void* if its square's imagery was lost while it was out.

**The order**
- A square in a priority area goes before every square that's in no area as urgent.
- Squares of the same urgency go by the least of the distances that the library measures for them, each divided by its area's urgency. Those are compared exactly, for every urgency and size of square.
- Multiplying every urgency by the same number never changes the order.

**The area**
- `New` accepts just valid settings with one or more valid tiles, none of which lies inside another.
- `SetFeatures` marks a square as crowded just if the count is over the limit, and no other call clears the mark without splitting the square. No marked square waits for tracing, unless it's too small to split. A square is split only if it's marked, or its tracer calls it crowded.

**Assignments**
- Only experienced volunteers are given reviews. Only `SetVolunteer` changes anyone's experience.
- If a recall of someone's work takes away their approval, they're barred from reviewing that ground for good, even after a split. Nothing else bars them, and they may still trace there.
- Whoever last rejected some ground isn't handed it to trace until it's approved, but may review it. Only an approval or another rejection of that ground ends this, and not if it's void.
- A volunteer holds one square at a time, and doesn't lose it before they report or their time is up. `Expire` takes back just the squares whose time is up, and `Renew` never shortens it.
- A volunteer can take any square that's waiting and isn't out, unless one of the rules above closes it to them, going by the library's record of who was given it to trace.
- `Next` hands out the most urgent square that the volunteer can take, with those they skipped last, and says that there's no work only if there's none. A skip is remembered, unless the assignment was void.
- `Choose` hands a volunteer the square that they chose or nothing, and takes back just the squares whose time is up.
- A volunteer who still holds a square gets the same assignment back if they choose that square, with no more time and even if it's void. They get nothing if they choose another.
- A volunteer who holds no square is handed the one that they choose if they can take it, whatever its urgency and their skips. They get the task that it was waiting for, with a new ticket and the usual time.
- `Choose` refuses just an unknown volunteer, a tile that isn't on the map, and one that isn't a square when the call is made, in that order.
- `Report` accepts just a ticket that's still good, with an outcome that fits. The stage that it returns is the one that the outcome calls for, and the one that the ground now has.

**Finished work**
- Only a report of tracing or an approval finishes a square, and only if the assignment isn't void. Only a recall, or `LoseImagery` over some of it, unfinishes one.
- Ground that was picked for review, rejected or recalled is finished only by an approval, even after a split or lost imagery.
- `LoseImagery` adds just the project's ground in its region to what's lost, a report of bad imagery that isn't void adds just its square, and `RegainImagery` clears just its region. No other call changes what's lost.
- `RegainImagery` sends a square back for tracing when it clears the last of its lost ground. It changes no other square's stage, and a void assignment stays void.
- Whoever reports a square traced becomes its tracer, and whoever approves it becomes its approver, unless the assignment is void. Nothing else gives a square an approver, and it keeps one just while it stays finished.
- A square keeps its tracer through lost imagery, and its quarters inherit it.
- `Squares` lists each square once, in order, with its own stage, assignment, tracer and approver. `Progress` counts just the finished squares as finished, just those of them that have an approver as approved, and the whole of just those that are set aside as without imagery.

**Reviews**
- Each volunteer has a share, which is the percentage of their work that's reviewed. Each square that they trace adds that share to what they owe, and the square goes for review when that reaches 100%.
- A rejection that isn't void raises the share of whoever last traced the square, unless that's 100% already, and makes their next square due for review.
- An approval that isn't void takes back some of what mistakes added to the tracer's share, and leaves what they owe alone.
- A report changes nobody else's share, or what they owe.

**Recalls**
- A rejection that isn't void recalls just the finished squares that have the same tracer and no approver, so that none is left. No other report recalls any.
- `RecallRegion` recalls just the finished squares that its region overlaps. `RecallWork` recalls just those that the volunteer approved, or traced and nobody approved.
- Both return just the squares that they recalled, once each and most urgent first. They refuse only a tile that isn't on the map, or an unknown volunteer.
- A recalled square loses its approver, keeps its tracer and waits for review whole. Neither call changes any other square, any assignment, or anyone's share or what they owe.

**Refusals and restarts**
- A call that's refused changes nothing.
- If `Restore` accepts what `Save` returned, the project has the same settings, squares, history, lost ground, assignments, priorities and volunteers.

## What's checked at run time
`New` and `Restore` check that what they're given keeps the rules, and refuse it otherwise. It's proved that those checks are enough.

Called from Go, the library can abort only if it runs out of memory or stack, or at three checks that only a bug should fail: that a reviewed square has a tracer, that the squares' areas fit in the world, and that the count of assignments doesn't overflow.

## What's only tested
These are tested, but not proved.
- **The order:** the right distances count, they're measured rightly, and ties are settled as NOTES.md says.
- **Reviews:** the percentages are those in NOTES.md, and the square after a mistake is still reviewed if the share falls before it's traced.
- **A square's history:** nobody is kept from a review by being wrongly recorded as having been given that ground to trace, and only a report of tracing changes a square's tracer.
- **Progress:** a project can always be finished, and `Progress.Total` is its area.
- **Saves:** `Restore` accepts every good save, and older saves open as NOTES.md says.
- **The Go package:** it converts each value rightly, takes calls from 300 goroutines at once, and reports running out of memory.
- **Speed:** no call stalls a large project. The tests time each job against an easier one, or against a limit of ten seconds.

tests/rules.tests runs random projects against a separate record of each cell and each volunteer, and ranking.tests compares the order with a plain version, at every zoom and size of urgency.

To check all of this yourself, run `stet prove --thorough`, and then `stet test --thorough --scripts`.
