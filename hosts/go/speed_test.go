package dispatcher

import (
	"slices"
	"testing"
	"time"
)

// Every volunteer waits while a call runs, so none may take much longer than rebuilding the whole
// project does. That yardstick grows with the project, and suits a machine of any speed.
func expectNoStall(t *testing.T, saved []byte, call func(d *Dispatcher)) {
	t.Helper()
	var calls, rebuilds []time.Duration
	for range 3 { // A pause of the machine's shouldn't count.
		began := time.Now()
		d := must(Restore(saved))
		rebuilt := time.Now()
		call(d)
		calls, rebuilds = append(calls, time.Since(rebuilt)), append(rebuilds, rebuilt.Sub(began))
		d.Close()
	}
	t.Logf("the call took %v, and rebuilding the project %v", slices.Min(calls), slices.Min(rebuilds))
	if slices.Min(calls) > 20*slices.Min(rebuilds) {
		t.Fail()
	}
}

// traceAll has newcomers trace a grid, with tracer(i) on the ith square. Next passes over the
// squares that are done, so this saves time by making one block urgent after another.
func traceAll(d *Dispatcher, area []Tile, tracer func(i int) VolunteerID) {
	var blocks []Tile
	sizes := map[Tile]int{}
	for _, tile := range area {
		block := Tile{10, tile.X >> 6, tile.Y >> 6}
		if sizes[block]++; sizes[block] == 1 {
			blocks = append(blocks, block)
		}
	}
	traced := 0
	for _, block := range blocks {
		check(d.SetPriorities([]PriorityArea{{block, 1}}))
		for range sizes[block] {
			id := tracer(traced)
			check(d.SetVolunteer(id, Newcomer))
			does(d, id, Traced)
			traced++
		}
	}
	check(d.SetPriorities(nil))
}

// Progress makes one pass over the squares, which takes about a millisecond.
func TestASmallRecallInALargeProjectIsQuick(t *testing.T) {
	area := grid(316)
	d := project(t, DefaultSettings(), area...)
	traceAll(d, area, func(i int) VolunteerID { return VolunteerID(10 + i/48) })

	for name, recall := range map[string]func(i int){
		"a rejection":  func(int) { does(d, 2, Rejected) },
		"RecallRegion": func(i int) { must(d.RecallRegion(Tile{13, i, 20})) },
		"RecallWork":   func(i int) { must(d.RecallWork(VolunteerID(1000 + i))) },
	} {
		var recalls, passes []time.Duration
		before := must(d.Progress()).Finished
		for i := range 11 {
			began := time.Now()
			recall(i)
			recalled := time.Now()
			must(d.Progress())
			recalls, passes = append(recalls, recalled.Sub(began)), append(passes, time.Since(recalled))
		}
		slices.Sort(recalls)
		slices.Sort(passes)
		squares := (before - must(d.Progress()).Finished) >> 28 / 11
		t.Logf("%s took %v for %d squares, and Progress %v", name, recalls[5], squares, passes[5])
		if squares < 12 || recalls[5] > 10*passes[5] {
			t.Fail()
		}
	}
}

// Choosing has about a millisecond, so it has to beat the one pass that Progress makes.
func TestChoosingInALargeProjectIsQuick(t *testing.T) {
	const people = 1000
	area := grid(317) // The side is odd, so every other square makes a checkerboard.
	d := project(t, DefaultSettings(), area...)

	var choices, passes []time.Duration
	for i := range people {
		id, far := VolunteerID(i), area[len(area)-1-2*i]
		check(d.SetVolunteer(id, Newcomer))
		began := time.Now()
		work := must(d.Choose(id, far, start))
		chosen := time.Now()
		if i >= people-11 {
			must(d.Progress())
			choices, passes = append(choices, chosen.Sub(began)), append(passes, time.Since(chosen))
		}
		expect(t, work.Tile, far)
	}
	slices.Sort(choices)
	slices.Sort(passes)
	t.Logf("Choose took %v with %d squares out, and Progress %v", choices[5], people, passes[5])
	if choices[5] > passes[5] {
		t.Fail()
	}
}

// Each call that can reach many squares is tried on each kind of project that has much left to do.
func TestNoCallStallsALargeProject(t *testing.T) {
	const people = 1000
	area, world, tomorrow := grid(200), Tile{}, start.AddDate(0, 0, 1)
	crowd := func(d *Dispatcher) {
		for _, square := range must(d.Squares()) {
			if square.Stage != ToTrace {
				must(d.SetFeatures(square.Tile, 500))
			}
		}
	}
	handOut := func(d *Dispatcher) {
		for id := range VolunteerID(people) {
			check(d.SetVolunteer(people+id, Newcomer))
			must(d.Next(people+id, start))
		}
	}

	projects := map[string]func(d *Dispatcher){
		"waiting":             func(d *Dispatcher) {},
		"out and crowded":     func(d *Dispatcher) { handOut(d); crowd(d) },
		"clouded and crowded": func(d *Dispatcher) { check(d.LoseImagery(world)); crowd(d) },
		"clouded, with holes": func(d *Dispatcher) {
			check(d.LoseImagery(world))
			for _, tile := range area[:people] {
				check(d.RegainImagery(Tile{30, tile.X << 14, tile.Y << 14}))
			}
		},
		"traced by one":    func(d *Dispatcher) { traceAll(d, area, func(int) VolunteerID { return 1 }) },
		"void and crowded": func(d *Dispatcher) { handOut(d); check(d.LoseImagery(world)); crowd(d) },
	}
	calls := map[string]func(d *Dispatcher){
		"SetPriorities": func(d *Dispatcher) { check(d.SetPriorities([]PriorityArea{{area[20_100], 1}})) },
		"Next":          func(d *Dispatcher) { must(d.Next(1, start)) },
		"Next, later":   func(d *Dispatcher) { must(d.Next(1, tomorrow)) },
		"Choose, later": func(d *Dispatcher) { must(d.Choose(1, area[len(area)-1], tomorrow)) },
		"Expire":        func(d *Dispatcher) { check(d.Expire(tomorrow)) },
		"LoseImagery":   func(d *Dispatcher) { check(d.LoseImagery(world)) },
		"RegainImagery": func(d *Dispatcher) { check(d.RegainImagery(world)) },
		"RecallRegion":  func(d *Dispatcher) { must(d.RecallRegion(world)) },
		"RecallWork":    func(d *Dispatcher) { must(d.RecallWork(1)) },
		"Squares":       func(d *Dispatcher) { must(d.Squares()) },
		"Progress":      func(d *Dispatcher) { must(d.Progress()) },
		"Save":          func(d *Dispatcher) { must(d.Save()) },
	}
	for kind, prepare := range projects {
		d := project(t, DefaultSettings(), area...)
		prepare(d)
		saved := must(d.Save())
		for name, call := range calls {
			t.Run(kind+"/"+name, func(t *testing.T) { expectNoStall(t, saved, call) })
		}
	}
}
