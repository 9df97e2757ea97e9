// Tests that try many kinds of call on a large project.

package dispatcher

import (
	"math/rand"
	"testing"
	"time"
)

// With -v, this prints how long each kind of call takes.
func TestALargeProject(t *testing.T) {
	const side, people = 316, 1000
	timed := func(name string, calls int, call func(i int)) {
		began := time.Now()
		for i := range calls {
			call(i)
		}
		t.Logf("%-24s %v", name, time.Since(began)/time.Duration(calls))
	}

	area := grid(side)
	var d *Dispatcher
	timed("New", 1, func(int) { d = project(t, DefaultSettings(), area...) })
	var urgent []PriorityArea
	for i := range 100 {
		urgent = append(urgent, PriorityArea{area[i*997], 1 + i%3})
	}
	timed("SetPriorities", 1, func(int) { check(d.SetPriorities(urgent)) })
	timed("SetFeatures, splitting", 1000, func(i int) { must(d.SetFeatures(area[i*97], 500)) })

	tickets := make([]Ticket, people)
	timed("SetVolunteer", people, func(i int) { check(d.SetVolunteer(VolunteerID(i), Newcomer)) })
	timed("Next", people, func(i int) { tickets[i] = must(d.Next(VolunteerID(i), start)).Ticket })
	timed("Report and Next, all out", 200, func(i int) {
		must(d.Report(tickets[i], Traced, start))
		must(d.Next(VolunteerID(i), start))
	})

	var saved []byte
	var squares []Square
	timed("Squares", 1, func(int) { squares = must(d.Squares()) })
	timed("Save", 1, func(int) { saved = must(d.Save()) })
	timed("Restore", 1, func(int) { d = must(Restore(saved)) })
	defer d.Close()
	expect(t, len(squares), side*side+3000)
	expect(t, must(d.Squares()), squares)
	t.Logf("%d bytes saved, %d in memory", len(saved), d.state.heap.size)

	timed("Expire", 1, func(int) { check(d.Expire(start.AddDate(0, 0, 1))) })
	timed("LoseImagery", 1, func(int) { check(d.LoseImagery(Tile{})) })
	timed("Next, with no work", 10, func(int) { expect(t, must(d.Next(1, start)), nil) })
	timed("RegainImagery", 1, func(int) { check(d.RegainImagery(Tile{})) })
	timed("Progress", 1, func(int) { expect(t, must(d.Progress()), Progress{Total: areaOf(side*side, 16)}) })
}

// Each call that can reach many squares is tried on each kind of project that has much left to do.
// Every volunteer waits while a call runs, so none may take much longer than rebuilding the project.
func TestNoCallStallsALargeProject(t *testing.T) {
	const people = 1000
	area, world, tomorrow := grid(200), Tile{}, start.AddDate(0, 0, 1)
	crowd := func(d *Dispatcher) {
		for _, square := range must(d.Squares()) {
			if square.Stage != ToTrace {
				must(d.SetFeatures(square.Tile, 500))
			}
		}
	}
	handOut := func(d *Dispatcher) {
		for id := range VolunteerID(people) {
			check(d.SetVolunteer(people+id, Newcomer))
			must(d.Next(people+id, start))
		}
	}

	projects := map[string]func(d *Dispatcher){
		"waiting":             func(d *Dispatcher) {},
		"out and crowded":     func(d *Dispatcher) { handOut(d); crowd(d) },
		"clouded and crowded": func(d *Dispatcher) { check(d.LoseImagery(world)); crowd(d) },
		"clouded, with holes": func(d *Dispatcher) {
			check(d.LoseImagery(world))
			for _, tile := range area[:people] {
				check(d.RegainImagery(Tile{30, tile.X << 14, tile.Y << 14}))
			}
		},
		"traced by one":    func(d *Dispatcher) { traceAll(d, area, func(int) VolunteerID { return 1 }) },
		"void and crowded": func(d *Dispatcher) { handOut(d); check(d.LoseImagery(world)); crowd(d) },
	}
	calls := map[string]func(d *Dispatcher){
		"SetPriorities": func(d *Dispatcher) { check(d.SetPriorities([]PriorityArea{{area[20_100], 1}})) },
		"Next":          func(d *Dispatcher) { must(d.Next(1, start)) },
		"Next, later":   func(d *Dispatcher) { must(d.Next(1, tomorrow)) },
		"Choose, later": func(d *Dispatcher) { must(d.Choose(1, area[len(area)-1], tomorrow)) },
		"Expire":        func(d *Dispatcher) { check(d.Expire(tomorrow)) },
		"LoseImagery":   func(d *Dispatcher) { check(d.LoseImagery(world)) },
		"RegainImagery": func(d *Dispatcher) { check(d.RegainImagery(world)) },
		"RecallRegion":  func(d *Dispatcher) { must(d.RecallRegion(world)) },
		"RecallWork":    func(d *Dispatcher) { must(d.RecallWork(1)) },
		"Squares":       func(d *Dispatcher) { must(d.Squares()) },
		"Progress":      func(d *Dispatcher) { must(d.Progress()) },
		"Save":          func(d *Dispatcher) { must(d.Save()) },
	}
	for kind, prepare := range projects {
		d := project(t, DefaultSettings(), area...)
		prepare(d)
		saved := must(d.Save())
		for name, call := range calls {
			t.Run(kind+"/"+name, func(t *testing.T) {
				var restored *Dispatcher
				rebuild := func() { restored = reopen(t, saved) }
				expectCostWithin(t, 20, bestOfThree, rebuild, func() { call(restored) })
			})
		}
	}
}

// The large project is 400 times the small one, and each region reaches the same squares in both.
func TestARegionCostsByWhatItReaches(t *testing.T) {
	small, large := project(t, DefaultSettings(), grid(16)...), project(t, DefaultSettings(), grid(320)...)
	regions := map[string]func(rng *rand.Rand) Tile{
		"part of a square": func(rng *rand.Rand) Tile {
			zoom := 17 + rng.Intn(14)
			return Tile{zoom, rng.Intn(16 << (zoom - 16)), rng.Intn(16 << (zoom - 16))}
		},
		"a square":      func(rng *rand.Rand) Tile { return Tile{16, rng.Intn(16), rng.Intn(16)} },
		"a few squares": func(rng *rand.Rand) Tile { return Tile{14, rng.Intn(4), rng.Intn(4)} },
		"no square": func(rng *rand.Rand) Tile {
			zoom := 1 + rng.Intn(30)
			return Tile{zoom, rng.Intn(1 << zoom), 1 << (zoom - 1)}
		},
	}
	calls := map[string]func(d *Dispatcher, region Tile){
		"LoseImagery":   func(d *Dispatcher, region Tile) { check(d.LoseImagery(region)) },
		"RegainImagery": func(d *Dispatcher, region Tile) { check(d.RegainImagery(region)) },
		"RecallRegion":  func(d *Dispatcher, region Tile) { must(d.RecallRegion(region)) },
	}
	for kind, draw := range regions {
		for name, call := range calls {
			job := func(d *Dispatcher) {
				rng := rand.New(rand.NewSource(1))
				for range 500 {
					call(d, draw(rng))
				}
			}
			t.Run(kind+"/"+name, func(t *testing.T) {
				expectCostWithin(t, 10, bestOfThree, func() { job(small) }, func() { job(large) })
			})
		}
	}
}
