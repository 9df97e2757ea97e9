// How the tests of cost time a job.

package dispatcher

import (
	"slices"
	"testing"
	"time"
)

// inTenSeconds makes a run of calls, and gives up as soon as they've taken longer than that.
func inTenSeconds(t *testing.T, calls int, call func(i int)) {
	t.Helper()
	began := time.Now()
	for i := range calls {
		call(i)
		if time.Since(began) > 10*time.Second {
			t.Fatalf("only %d of %d calls were made in 10 s", i+1, calls)
		}
	}
	t.Logf("%d calls took %v", calls, time.Since(began))
}

func timeOf(job func()) time.Duration {
	began := time.Now()
	job()
	return time.Since(began)
}

// A sampling says how often a job is run, and which of its times counts, with 0 for the shortest.
// One run wouldn't do, since the machine may pause.
type sampling struct{ runs, counted int }

var (
	bestOfThree    = sampling{runs: 3, counted: 0}  // For a job that does the same work on each run.
	medianOfEleven = sampling{runs: 11, counted: 5} // For one that moves on to other squares.
)

// expectCostWithin runs a yardstick and then a job, by turns, and fails if the job takes over
// `times` as long. Unlike a limit in seconds, that suits a machine of any speed.
func expectCostWithin(t *testing.T, times time.Duration, sample sampling, yardstick, job func()) {
	t.Helper()
	var yardsticks, jobs []time.Duration
	for range sample.runs {
		yardsticks = append(yardsticks, timeOf(yardstick))
		jobs = append(jobs, timeOf(job))
	}
	slices.Sort(yardsticks)
	slices.Sort(jobs)

	usual, taken := yardsticks[sample.counted], jobs[sample.counted]
	t.Logf("the yardstick took %v, and the job %v", usual, taken)
	if taken > times*usual {
		t.Errorf("the job took over %d times as long as the yardstick", times)
	}
}
