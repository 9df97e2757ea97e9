// Each call's values, refusals and failures, as they pass between Go and the library.

package dispatcher

import (
	"errors"
	"math"
	"testing"
	"time"
)

func TestASquareIsTracedRejectedRepairedAndApproved(t *testing.T) {
	far, near := Tile{14, 1, 7}, Tile{14, 5, 7}
	d := project(t, DefaultSettings(), far, near)
	check(d.SetPriorities([]PriorityArea{{Tile{14, 6, 7}, 1}}))

	work := must(d.Next(1, start))
	expect(t, work, &Assignment{Ticket{1, near, 1}, Trace, start.Add(2 * time.Hour), false})
	expect(t, must(d.Squares()), []Square{{near, Tracing, work, nil, nil}, {Tile: far, Stage: ToTrace}})
	expect(t, must(d.Report(work.Ticket, Traced, start)), ToReview)

	work = must(d.Next(2, start))
	expect(t, work.Task, Review)
	expect(t, must(d.Squares())[0].Stage, Reviewing)
	expect(t, must(d.Report(work.Ticket, Rejected, start)), ToTrace)
	expect(t, must(d.ReviewPercent(1)), 55)
	work = must(d.Next(2, start))
	expect(t, work.Tile, far)
	must(d.Report(work.Ticket, Skipped, start))

	expect(t, must(d.Report(must(d.Next(1, start)).Ticket, Traced, start)), ToReview)
	expect(t, must(d.Report(must(d.Next(2, start)).Ticket, Approved, start)), Finished)
	expect(t, must(d.ReviewPercent(1)), 45)
	expect(t, must(d.Progress()), Progress{Total: areaOf(2, 14), Finished: areaOf(1, 14), Approved: areaOf(1, 14)})
}

func TestNobodyDiffersFromVolunteerZero(t *testing.T) {
	town := Tile{14, 1, 2}
	for _, ids := range [][2]VolunteerID{{0, math.MinInt64}, {math.MaxInt64, 0}} {
		tracer, approver := ids[0], ids[1]
		d := project(t, DefaultSettings(), town)
		check(d.SetVolunteer(tracer, Newcomer))
		check(d.SetVolunteer(approver, Experienced))
		expect(t, must(d.Squares()), []Square{{town, ToTrace, nil, nil, nil}})
		does(d, tracer, Traced)
		expect(t, must(d.Squares()), []Square{{town, ToReview, nil, &tracer, nil}})
		does(d, approver, Approved)
		expect(t, must(d.Squares()), []Square{{town, Finished, nil, &tracer, &approver}})
	}
}

func TestFinishedWorkIsRecalled(t *testing.T) {
	town, farm, mill := Tile{16, 8, 8}, Tile{16, 10, 8}, Tile{16, 12, 8}
	finished := func() *Dispatcher { // Only the town is approved.
		d := project(t, DefaultSettings(), town, farm, mill)
		for range 3 {
			does(d, 1, Traced)
		}
		does(d, 2, Approved)
		check(d.SetPriorities([]PriorityArea{{mill, 1}}))
		return d
	}

	d := finished()
	expect(t, must(d.RecallRegion(Tile{})), []Tile{mill, farm, town})
	expect(t, must(d.RecallRegion(Tile{})), []Tile{})

	d = finished()
	expect(t, must(d.RecallWork(2)), []Tile{town})
	expect(t, must(d.Next(2, start)), nil)
	expect(t, must(d.RecallWork(1)), []Tile{mill, farm})

	d = finished()
	expect(t, must(d.RecallRegion(farm)), []Tile{farm})
	expect(t, does(d, 2, Rejected), ToTrace)
	expect(t, must(d.Progress()), Progress{Total: areaOf(3, 16), Finished: areaOf(1, 16), Approved: areaOf(1, 16)})
}

func TestTheMoreUrgentAreaGoesFirst(t *testing.T) {
	west, east := Tile{14, 1, 7}, Tile{14, 5, 7}
	d := project(t, DefaultSettings(), west, east)
	check(d.SetPriorities([]PriorityArea{{west, 2}, {east, 3}}))
	expect(t, must(d.Squares())[0].Tile, east)
	check(d.SetPriorities([]PriorityArea{{west, 4}, {east, 3}}))
	expect(t, must(d.Squares())[0].Tile, west)
}

func TestAVolunteerChoosesASquare(t *testing.T) {
	town, village := Tile{16, 8, 8}, Tile{16, 14, 8}
	d := project(t, DefaultSettings(), town, village)
	check(d.SetPriorities([]PriorityArea{{town, 1}}))

	work := must(d.Choose(1, village, start))
	expect(t, work, &Assignment{Ticket{1, village, 1}, Trace, start.Add(2 * time.Hour), false})
	later := start.Add(time.Hour)
	expect(t, must(d.Choose(1, village, later)), work)
	expect(t, must(d.Choose(1, town, later)), nil)
	expect(t, must(d.Choose(2, village, later)), nil)

	expect(t, must(d.Report(work.Ticket, Traced, later)), ToReview)
	expect(t, must(d.Choose(2, village, later)), &Assignment{Ticket{2, village, 2}, Review, later.Add(2 * time.Hour), false})
}

func TestSplitsAndImagery(t *testing.T) {
	town := Tile{14, 1, 2}
	d := project(t, DefaultSettings(), town)
	expect(t, must(d.SetFeatures(town, 200)), []Tile{})
	expect(t, must(d.SetFeatures(town, 201)), []Tile{{15, 2, 4}, {15, 3, 4}, {15, 2, 5}, {15, 3, 5}})
	expect(t, must(d.Report(must(d.Next(1, start)).Ticket, Crowded, start)), ToTrace)
	expect(t, must(d.Report(must(d.Next(1, start)).Ticket, Skipped, start)), ToTrace)
	expect(t, must(d.Report(must(d.Next(1, start)).Ticket, BadImagery, start)), NoImagery)
	expect(t, len(must(d.Squares())), 7)

	ticket := must(d.Next(2, start)).Ticket
	check(d.LoseImagery(town))
	expect(t, must(d.Next(2, start)).IsVoid, true)
	expect(t, errorOf(d.Renew(ticket, start)), ErrImageryLost)
	expect(t, must(d.Progress()), Progress{Total: areaOf(1, 14), NoImagery: areaOf(1, 14)})
	expect(t, must(d.Next(1, start)), nil)
	check(d.RegainImagery(town))
	expect(t, must(d.Progress()), Progress{Total: areaOf(1, 14)})
}

func TestALeaseOutlivesARestart(t *testing.T) {
	d := project(t, DefaultSettings(), Tile{14, 1, 2})
	work := must(d.Next(1, start))
	saved := must(d.Save())
	d.Close()
	expect(t, errorOf(d.Next(1, start)), ErrClosed)

	restored := must(Restore(saved))
	defer restored.Close()
	clear(saved)
	due := must(restored.Renew(work.Ticket, start.Add(time.Hour)))
	expect(t, due, start.Add(3*time.Hour))
	check(restored.Expire(due))
	expect(t, must(restored.Squares()), []Square{{Tile: work.Tile, Stage: ToTrace}})
}

func TestBadInputIsRefusedAndChangesNothing(t *testing.T) {
	small := Tile{20, 0, 0}
	expect(t, errorOf(New(nil, DefaultSettings())), ErrEmptyArea)
	expect(t, errorOf(New([]Tile{small, {}}, DefaultSettings())), ErrOverlappingArea)
	expect(t, errorOf(New([]Tile{small}, Settings{})), ErrInvalidSettings)
	expect(t, errorOf(Restore(nil)), ErrDamagedSave)

	d := project(t, DefaultSettings(), small)
	ticket := must(d.Next(1, start)).Ticket
	before := must(d.Save())
	for _, bad := range []Tile{{-1, 0, 0}, {31, 0, 0}, {3, 8, 0}, {3, 0, math.MinInt}} {
		expect(t, d.SetPriorities([]PriorityArea{{small, 1}, {bad, 1}}), ErrInvalidTile)
		expect(t, d.LoseImagery(bad), ErrInvalidTile)
		expect(t, d.RegainImagery(bad), ErrInvalidTile)
		expect(t, errorOf(d.RecallRegion(bad)), ErrInvalidTile)
		expect(t, errorOf(d.SetFeatures(bad, 1)), ErrInvalidTile)
		expect(t, errorOf(d.Choose(2, bad, start)), ErrInvalidTile)
		expect(t, errorOf(d.Choose(3, bad, start)), ErrUnknownVolunteer)
		expect(t, errorOf(d.Report(Ticket{1, bad, 1}, Traced, start)), ErrInvalidTile)
	}
	expect(t, d.SetPriorities([]PriorityArea{{small, 0}}), ErrInvalidUrgency)
	expect(t, d.SetVolunteer(3, "wizard"), ErrInvalidExperience)
	expect(t, d.Expire(start.AddDate(20_000, 0, 0)), ErrInvalidTime)
	expect(t, errorOf(d.Choose(2, small, start.AddDate(20_000, 0, 0))), ErrInvalidTime)
	expect(t, errorOf(d.Next(3, start)), ErrUnknownVolunteer)
	expect(t, errorOf(d.RecallWork(3)), ErrUnknownVolunteer)
	expect(t, errorOf(d.SetFeatures(Tile{}, 1)), ErrUnknownSquare)
	expect(t, errorOf(d.Choose(2, Tile{}, start.AddDate(0, 0, 1))), ErrUnknownSquare)
	expect(t, errorOf(d.Renew(ticket, start.AddDate(0, 0, 1))), ErrNotHeld)
	expect(t, errorOf(d.Report(ticket, "", start)), ErrWrongOutcome)
	expect(t, errorOf(d.Report(ticket, Approved, start)), ErrWrongOutcome)
	expect(t, errorOf(d.Report(ticket, Crowded, start)), ErrTooSmallToSplit)
	expect(t, must(d.Save()), before)
}

func TestTheLongestLeaseAtTheFarthestTimes(t *testing.T) {
	d := project(t, Settings{math.MaxInt64, math.MaxInt, 30}, Tile{30, 1<<30 - 1, 1<<30 - 1})
	for _, years := range []int{-17_999, 17_999} {
		now := time.Unix(0, 0).AddDate(years, 0, 0)
		expect(t, must(d.Next(1, now)).Due.After(now), true)
		must(Restore(must(d.Save()))).Close()
	}
}

func TestRunningOutOfMemoryClosesTheProjectAndSparesItsSave(t *testing.T) {
	for name, call := range map[string]func(d *Dispatcher) error{
		"Squares":       func(d *Dispatcher) error { return errorOf(d.Squares()) },
		"Save":          func(d *Dispatcher) error { return errorOf(d.Save()) },
		"SetPriorities": func(d *Dispatcher) error { return d.SetPriorities([]PriorityArea{{Tile{}, 1}}) },
	} {
		t.Run(name, func(t *testing.T) {
			d := project(t, DefaultSettings(), grid(100)...)
			work := must(d.Next(1, start))
			saved := must(d.Save())

			d.state.heap.limit = d.state.heap.size
			expect(t, errors.Is(call(d), ErrAborted), true)
			expect(t, errorOf(d.Next(1, start)), ErrClosed)

			restored := must(Restore(saved))
			defer restored.Close()
			expect(t, must(restored.Next(1, start)), work)
		})
	}
}
