package dispatcher

import (
	"math/rand"
	"runtime"
	"slices"
	"sync"
	"testing"
	"time"
)

func grid(side int) (area []Tile) {
	for i := range side * side {
		area = append(area, Tile{16, i % side, i / side})
	}
	return area
}

// editors is a server's own record of who is editing where.
type editors struct {
	mutex     sync.Mutex
	tracing   map[Tile]bool
	tracer    map[Tile]VolunteerID
	approvals int64
}

func (e *editors) begin(t *testing.T, work *Assignment) Outcome {
	e.mutex.Lock()
	defer e.mutex.Unlock()
	tracer, isTraced := e.tracer[work.Tile]
	if work.Task == Review {
		if !isTraced || tracer == work.Volunteer {
			t.Errorf("%v isn't a review of someone else's work", work)
		}
		e.approvals++
		return Approved
	}

	if isTraced {
		t.Errorf("%v was traced already", work.Tile)
	}
	for _, step := range [][2]int{{1, 0}, {-1, 0}, {0, 1}, {0, -1}} {
		if e.tracing[Tile{work.Tile.Zoom, work.Tile.X + step[0], work.Tile.Y + step[1]}] {
			t.Errorf("%v borders a square that's being traced", work.Tile)
		}
	}
	e.tracing[work.Tile], e.tracer[work.Tile] = true, work.Volunteer
	return Traced
}

func (e *editors) end(work *Assignment) {
	e.mutex.Lock()
	defer e.mutex.Unlock()
	delete(e.tracing, work.Tile)
}

func TestHundredsOfVolunteersAtOnce(t *testing.T) {
	d := project(t, DefaultSettings(), grid(30)...)
	record := editors{tracing: map[Tile]bool{}, tracer: map[Tile]VolunteerID{}}
	workUntilIdle := func(id VolunteerID, experience Experience) {
		check(d.SetVolunteer(id, experience))
		for work := must(d.Next(id, start)); work != nil; work = must(d.Next(id, start)) {
			outcome := record.begin(t, work)
			runtime.Gosched()
			record.end(work)
			must(d.Report(work.Ticket, outcome, start))
		}
	}

	var group sync.WaitGroup
	for id := range VolunteerID(300) {
		group.Add(1)
		go func() {
			defer group.Done()
			workUntilIdle(id, []Experience{Newcomer, Newcomer, Experienced}[id%3])
		}()
	}
	group.Wait()

	// The last tracers may have left squares that only someone else can review.
	workUntilIdle(300, Experienced)
	expect(t, must(d.Progress()), Progress{Total: 900 << 28, Finished: 900 << 28, Approved: record.approvals << 28})
}

// Everyone clicks on one of two squares that share an edge, so just one of them may start.
func TestChoicesAtOnce(t *testing.T) {
	const people = 300
	village := []Tile{{16, 8, 8}, {16, 9, 8}}
	d := project(t, DefaultSettings(), village...)

	var group sync.WaitGroup
	answers := make([]*Assignment, people)
	for id := range VolunteerID(people) {
		group.Add(1)
		go func() {
			defer group.Done()
			check(d.SetVolunteer(id, Newcomer))
			answers[id] = must(d.Choose(id, village[id%2], start))
		}()
	}
	group.Wait()

	handed := slices.DeleteFunc(answers, func(work *Assignment) bool { return work == nil })
	expect(t, len(handed), 1)
	expect(t, must(d.Squares())[handed[0].Volunteer%2].Assignment, handed[0])
}

// However the calls interleave, each finished square is recalled by just one of them.
func TestRecallsAtOnce(t *testing.T) {
	const people = 30
	area := grid(30)
	d := project(t, DefaultSettings(), area...)
	traceAll(d, area, func(i int) VolunteerID { return VolunteerID(10 + i%people) })
	finished := map[Tile]int{}
	for _, square := range must(d.Squares()) {
		if square.Stage == Finished {
			finished[square.Tile] = 1
		}
	}

	var group sync.WaitGroup
	answers := make([][]Tile, people)
	for i := range people {
		group.Add(1)
		go func() {
			defer group.Done()
			answers[i] = append(must(d.RecallRegion(Tile{13, i % 4, i / 4})), must(d.RecallWork(VolunteerID(10+i)))...)
		}()
	}
	group.Wait()

	recalled := map[Tile]int{}
	for _, tile := range slices.Concat(answers...) {
		recalled[tile]++
	}
	expect(t, recalled, finished)
}

// With -v, this prints how long each kind of call takes.
func TestALargeProject(t *testing.T) {
	const side, people = 316, 1000
	timed := func(name string, calls int, call func(i int)) {
		began := time.Now()
		for i := range calls {
			call(i)
		}
		t.Logf("%-24s %v", name, time.Since(began)/time.Duration(calls))
	}

	area := grid(side)
	var d *Dispatcher
	timed("New", 1, func(int) { d = project(t, DefaultSettings(), area...) })
	var urgent []PriorityArea
	for i := range 100 {
		urgent = append(urgent, PriorityArea{area[i*997], 1 + i%3})
	}
	timed("SetPriorities", 1, func(int) { check(d.SetPriorities(urgent)) })
	timed("SetFeatures, splitting", 1000, func(i int) { must(d.SetFeatures(area[i*97], 500)) })

	tickets := make([]Ticket, people)
	timed("SetVolunteer", people, func(i int) { check(d.SetVolunteer(VolunteerID(i), Newcomer)) })
	timed("Next", people, func(i int) { tickets[i] = must(d.Next(VolunteerID(i), start)).Ticket })
	timed("Report and Next, all out", 200, func(i int) {
		must(d.Report(tickets[i], Traced, start))
		must(d.Next(VolunteerID(i), start))
	})

	var saved []byte
	var squares []Square
	timed("Squares", 1, func(int) { squares = must(d.Squares()) })
	timed("Save", 1, func(int) { saved = must(d.Save()) })
	timed("Restore", 1, func(int) { d = must(Restore(saved)) })
	defer d.Close()
	expect(t, len(squares), side*side+3000)
	expect(t, must(d.Squares()), squares)
	t.Logf("%d bytes saved, %d in memory", len(saved), d.state.heap.size)

	timed("Expire", 1, func(int) { check(d.Expire(start.AddDate(0, 0, 1))) })
	timed("LoseImagery", 1, func(int) { check(d.LoseImagery(Tile{})) })
	timed("Next, with no work", 10, func(int) { expect(t, must(d.Next(1, start)), nil) })
	timed("RegainImagery", 1, func(int) { check(d.RegainImagery(Tile{})) })
	timed("Progress", 1, func(int) { expect(t, must(d.Progress()), Progress{Total: side * side << 28}) })
}

// With -v, this prints what a piece costs.
func TestPicturesComeBackInThousandsOfPieces(t *testing.T) {
	const side = 128
	square := Tile{9, 0, 0} // It holds just the grid.
	d := project(t, DefaultSettings(), square)
	check(d.LoseImagery(square))

	pieces := grid(side)
	rand.New(rand.NewSource(1)).Shuffle(len(pieces), func(i, j int) { pieces[i], pieces[j] = pieces[j], pieces[i] })
	began := time.Now()
	for i, piece := range pieces {
		if i == len(pieces)/2 {
			d = must(Restore(must(d.Save())))
			defer d.Close()
		}
		expect(t, must(d.Progress()).NoImagery, side*side<<28)
		check(d.RegainImagery(piece))
	}
	t.Logf("%v for each of %d pieces", time.Since(began)/time.Duration(len(pieces)), len(pieces))
	expect(t, must(d.Squares()), []Square{{Tile: square, Stage: ToTrace}})
}
