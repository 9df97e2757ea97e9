# Map Square Dispatcher

A library, written in Stet and called from Go, that hands volunteers squares of a disaster area to trace or review. It grows coverage outward from urgent places, splits crowded squares into quarters, keeps tracers off each other's borders, and reviews more of someone's work after their mistakes. Your server keeps the maps, the accounts and the clock. Squares are web map tiles, numbered by zoom, x and y.

## Running it
You need Stet, a C compiler and Go 1.22 or later.

    stet release dispatcher.stet --lib c -o hosts/go/lib
    cd hosts/go
    go run ./cmd/flood   # a dozen volunteers map a town, drawn as it fills in
    go test ./...

To use it from your own Go module, where DIR is this folder:

    go mod edit -require=dispatcher@v0.0.0 -replace=dispatcher=DIR/hosts/go

This is from [example_test.go](hosts/go/example_test.go):

```go
town := dispatcher.Tile{Zoom: 14, X: 12304, Y: 7063}
fields := dispatcher.Tile{Zoom: 14, X: 12303, Y: 7063}
project, err := dispatcher.New([]dispatcher.Tile{fields, town}, dispatcher.DefaultSettings())
check(err)
defer project.Close()

check(project.SetPriorities([]dispatcher.PriorityArea{{Tile: town, Urgency: 1}}))
check(project.SetVolunteer(7, dispatcher.Newcomer))

work, err := project.Next(7, time.Now())
check(err)
if work != nil { // It's nil if there's nothing for them just now.
	stage, err := project.Report(work.Ticket, dispatcher.Traced, time.Now())
	check(err)
	fmt.Println(work.Task, work.Tile, stage)
}
// Output: trace {14 12304 7063} to_review
```

| To | Call |
|-|-|
| Say what's urgent, and who's helping | `SetPriorities`, `SetVolunteer` |
| Say what's crowded, or clouded | `SetFeatures`, `LoseImagery`, `RegainImagery` |
| Hand out work, and get it back | `Next`, `Report`, `Renew`, `Expire` |
| Show how it's going | `Squares`, `Progress`, `ReviewPercent` |
| Survive a restart | `Save`, `Restore` |

`go doc -all` in hosts/go describes each call, and [NOTES.md](NOTES.md) has the finer rules. With 100,000 squares and 1,000 volunteers, `Next` takes about a millisecond, and the project about 16 MB.

The rules reach the real map only if your server does its part:
- Accept a volunteer's edits only in their square, and only until it's reported or `Due`.
- Store what `Save` returns before you answer the volunteer. An older save doesn't know of later assignments.

## What's proved
For any sequence of calls on a project (that a save carries its history over is only tested):
- Every spot of the project area is in exactly one square, and no square reaches outside it.
- Squares that share an edge are never out for tracing together, whatever their sizes. Nobody loses a square before they send a report or their time is up.
- Nobody is given ground to review that they were ever given to trace, even before a split.
- Once the server, or the holder of an assignment that isn't void, reports that a square has no usable imagery, it isn't marked finished before the server calls `RegainImagery`. Which squares that call clears is only tested, and so is how `Progress` and `Squares` pass the stages on.
- Rejecting a square raises the share of its tracer's work that's due for review, unless that's 100% already or the review is void. That squares then go for review at that share is only tested.
- `Next` says that there's no work only if there's no square that the volunteer could take.

`New` and `Restore` check at run time that what they're given keeps the rules, and refuse it otherwise. That they accept good input is only tested. `Restore` can't notice damage that leaves a valid project.

## What's only tested
The order of squares, when they're split, expiry and renewal, saving, that a project can be finished, and all of the Go code, including calls from 300 goroutines at once. tests/rules.tests also runs random projects against a separate record of who edited where.
