// Calls from many goroutines at once.

package dispatcher

import (
	"runtime"
	"slices"
	"sync"
	"testing"
)

// editors is a server's own record of who is editing where.
type editors struct {
	mutex     sync.Mutex
	tracing   map[Tile]bool
	tracer    map[Tile]VolunteerID
	approvals int
}

func (e *editors) begin(t *testing.T, work *Assignment) Outcome {
	e.mutex.Lock()
	defer e.mutex.Unlock()
	tracer, isTraced := e.tracer[work.Tile]
	if work.Task == Review {
		if !isTraced || tracer == work.Volunteer {
			t.Errorf("%v isn't a review of someone else's work", work)
		}
		e.approvals++
		return Approved
	}

	if isTraced {
		t.Errorf("%v was traced already", work.Tile)
	}
	for _, step := range [][2]int{{1, 0}, {-1, 0}, {0, 1}, {0, -1}} {
		if e.tracing[Tile{work.Tile.Zoom, work.Tile.X + step[0], work.Tile.Y + step[1]}] {
			t.Errorf("%v borders a square that's being traced", work.Tile)
		}
	}
	e.tracing[work.Tile], e.tracer[work.Tile] = true, work.Volunteer
	return Traced
}

func (e *editors) end(work *Assignment) {
	e.mutex.Lock()
	defer e.mutex.Unlock()
	delete(e.tracing, work.Tile)
}

func TestHundredsOfVolunteersAtOnce(t *testing.T) {
	d := project(t, DefaultSettings(), grid(30)...)
	record := editors{tracing: map[Tile]bool{}, tracer: map[Tile]VolunteerID{}}
	workUntilIdle := func(id VolunteerID, experience Experience) {
		check(d.SetVolunteer(id, experience))
		for work := must(d.Next(id, start)); work != nil; work = must(d.Next(id, start)) {
			outcome := record.begin(t, work)
			runtime.Gosched()
			record.end(work)
			must(d.Report(work.Ticket, outcome, start))
		}
	}

	var group sync.WaitGroup
	for id := range VolunteerID(300) {
		group.Add(1)
		go func() {
			defer group.Done()
			workUntilIdle(id, []Experience{Newcomer, Newcomer, Experienced}[id%3])
		}()
	}
	group.Wait()

	// The last tracers may have left squares that only someone else can review.
	workUntilIdle(300, Experienced)
	expect(t, must(d.Progress()), Progress{Total: areaOf(900, 16), Finished: areaOf(900, 16), Approved: areaOf(record.approvals, 16)})
}

// Everyone clicks on one of two squares that share an edge, so just one of them may start.
func TestChoicesAtOnce(t *testing.T) {
	const people = 300
	village := []Tile{{16, 8, 8}, {16, 9, 8}}
	d := project(t, DefaultSettings(), village...)

	var group sync.WaitGroup
	answers := make([]*Assignment, people)
	for id := range VolunteerID(people) {
		group.Add(1)
		go func() {
			defer group.Done()
			check(d.SetVolunteer(id, Newcomer))
			answers[id] = must(d.Choose(id, village[id%2], start))
		}()
	}
	group.Wait()

	handed := slices.DeleteFunc(answers, func(work *Assignment) bool { return work == nil })
	expect(t, len(handed), 1)
	expect(t, must(d.Squares())[handed[0].Volunteer%2].Assignment, handed[0])
}

// However the calls interleave, each finished square is recalled by just one of them.
func TestRecallsAtOnce(t *testing.T) {
	const people = 30
	area := grid(30)
	d := project(t, DefaultSettings(), area...)
	traceAll(d, area, func(i int) VolunteerID { return VolunteerID(10 + i%people) })
	finished := map[Tile]int{}
	for _, square := range must(d.Squares()) {
		if square.Stage == Finished {
			finished[square.Tile] = 1
		}
	}

	var group sync.WaitGroup
	answers := make([][]Tile, people)
	for i := range people {
		group.Add(1)
		go func() {
			defer group.Done()
			answers[i] = append(must(d.RecallRegion(Tile{13, i % 4, i / 4})), must(d.RecallWork(VolunteerID(10+i)))...)
		}()
	}
	group.Wait()

	recalled := map[Tile]int{}
	for _, tile := range slices.Concat(answers...) {
		recalled[tile]++
	}
	expect(t, recalled, finished)
}
