package dispatcher

import (
	"slices"
	"testing"
	"time"
)

// Every volunteer waits while a call runs, so none may take much longer than rebuilding the whole
// project does. That yardstick grows with the project, and suits a machine of any speed.
func expectNoStall(t *testing.T, saved []byte, call func(d *Dispatcher)) {
	t.Helper()
	var calls, rebuilds []time.Duration
	for range 3 { // A pause of the machine's shouldn't count.
		began := time.Now()
		d := must(Restore(saved))
		rebuilt := time.Now()
		call(d)
		calls, rebuilds = append(calls, time.Since(rebuilt)), append(rebuilds, rebuilt.Sub(began))
		d.Close()
		if slices.Min(calls) <= 20*slices.Min(rebuilds) {
			return
		}
	}
	t.Errorf("the call took %v, and rebuilding the project only %v", slices.Min(calls), slices.Min(rebuilds))
}

func TestNewImageryForACrowdedCityStallsNobody(t *testing.T) {
	area := grid(200)
	d := project(t, DefaultSettings(), area...)
	check(d.LoseImagery(Tile{}))
	for _, tile := range area {
		must(d.SetFeatures(tile, 500))
	}
	expectNoStall(t, must(d.Save()), func(d *Dispatcher) { check(d.RegainImagery(Tile{})) })
}
