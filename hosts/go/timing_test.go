// How the tests of cost time a job.

package dispatcher

import (
	"slices"
	"testing"
	"time"
)

// inTenSeconds makes a run of calls, and gives up as soon as they've taken longer than that.
func inTenSeconds(t *testing.T, calls int, call func(i int)) {
	t.Helper()
	began := time.Now()
	for i := range calls {
		call(i)
		if time.Since(began) > 10*time.Second {
			t.Fatalf("only %d of %d calls were made in 10 s", i+1, calls)
		}
	}
	t.Logf("%d calls took %v", calls, time.Since(began))
}

// expectSameCost fails if the hard job takes over `times` as long as the easy one. Each is the best
// of three, since a pause of the machine's shouldn't count.
func expectSameCost(t *testing.T, times time.Duration, easy, hard func()) {
	t.Helper()
	best := func(job func()) time.Duration {
		var runs []time.Duration
		for range 3 {
			began := time.Now()
			job()
			runs = append(runs, time.Since(began))
		}
		return slices.Min(runs)
	}
	usual, taken := best(easy), best(hard)
	t.Logf("the easy job took %v, and the hard one %v", usual, taken)
	if taken > times*usual {
		t.Fail()
	}
}

// Every volunteer waits while a call runs, so none may take much longer than rebuilding the whole
// project does. That yardstick grows with the project, and suits a machine of any speed.
func expectNoStall(t *testing.T, saved []byte, call func(d *Dispatcher)) {
	t.Helper()
	var calls, rebuilds []time.Duration
	for range 3 { // A pause of the machine's shouldn't count.
		began := time.Now()
		d := must(Restore(saved))
		rebuilt := time.Now()
		call(d)
		calls, rebuilds = append(calls, time.Since(rebuilt)), append(rebuilds, rebuilt.Sub(began))
		d.Close()
	}
	t.Logf("the call took %v, and rebuilding the project %v", slices.Min(calls), slices.Min(rebuilds))
	if slices.Min(calls) > 20*slices.Min(rebuilds) {
		t.Fail()
	}
}
