package dispatcher

import (
	"slices"
	"testing"
	"time"
)

// Every volunteer waits while a call runs, so none may take much longer than rebuilding the whole
// project does. That yardstick grows with the project, and suits a machine of any speed.
func expectNoStall(t *testing.T, saved []byte, call func(d *Dispatcher)) {
	t.Helper()
	var calls, rebuilds []time.Duration
	for range 3 { // A pause of the machine's shouldn't count.
		began := time.Now()
		d := must(Restore(saved))
		rebuilt := time.Now()
		call(d)
		calls, rebuilds = append(calls, time.Since(rebuilt)), append(rebuilds, rebuilt.Sub(began))
		d.Close()
	}
	t.Logf("the call took %v, and rebuilding the project %v", slices.Min(calls), slices.Min(rebuilds))
	if slices.Min(calls) > 20*slices.Min(rebuilds) {
		t.Fail()
	}
}

// Each call that can reach many squares is tried on each kind of project that has much left to do.
func TestNoCallStallsALargeProject(t *testing.T) {
	const people = 1000
	area, world, tomorrow := grid(200), Tile{}, start.AddDate(0, 0, 1)
	crowd := func(d *Dispatcher) {
		for _, square := range must(d.Squares()) {
			if square.Stage != ToTrace {
				must(d.SetFeatures(square.Tile, 500))
			}
		}
	}
	handOut := func(d *Dispatcher) {
		for id := range VolunteerID(people) {
			check(d.SetVolunteer(people+id, Newcomer))
			must(d.Next(people+id, start))
		}
	}

	projects := map[string]func(d *Dispatcher){
		"waiting":             func(d *Dispatcher) {},
		"out and crowded":     func(d *Dispatcher) { handOut(d); crowd(d) },
		"clouded and crowded": func(d *Dispatcher) { check(d.LoseImagery(world)); crowd(d) },
		"clouded, with holes": func(d *Dispatcher) {
			check(d.LoseImagery(world))
			for _, tile := range area[:people] {
				check(d.RegainImagery(Tile{30, tile.X << 14, tile.Y << 14}))
			}
		},
		"void and crowded": func(d *Dispatcher) { handOut(d); check(d.LoseImagery(world)); crowd(d) },
	}
	calls := map[string]func(d *Dispatcher){
		"SetPriorities": func(d *Dispatcher) { check(d.SetPriorities([]PriorityArea{{area[20_100], 1}})) },
		"Next":          func(d *Dispatcher) { must(d.Next(1, start)) },
		"Next, later":   func(d *Dispatcher) { must(d.Next(1, tomorrow)) },
		"Expire":        func(d *Dispatcher) { check(d.Expire(tomorrow)) },
		"LoseImagery":   func(d *Dispatcher) { check(d.LoseImagery(world)) },
		"RegainImagery": func(d *Dispatcher) { check(d.RegainImagery(world)) },
		"Squares":       func(d *Dispatcher) { must(d.Squares()) },
		"Progress":      func(d *Dispatcher) { must(d.Progress()) },
		"Save":          func(d *Dispatcher) { must(d.Save()) },
	}
	for kind, prepare := range projects {
		d := project(t, DefaultSettings(), area...)
		prepare(d)
		saved := must(d.Save())
		for name, call := range calls {
			t.Run(kind+"/"+name, func(t *testing.T) { expectNoStall(t, saved, call) })
		}
	}
}
