// What it costs to recall a few squares.

package dispatcher

import (
	"slices"
	"testing"
	"time"
)

// Progress makes one pass over the squares, which takes about a millisecond.
func TestASmallRecallInALargeProjectIsQuick(t *testing.T) {
	area := grid(316)
	d := project(t, DefaultSettings(), area...)
	traceAll(d, area, func(i int) VolunteerID { return VolunteerID(10 + i/48) })

	for name, recall := range map[string]func(i int){
		"a rejection":  func(int) { does(d, 2, Rejected) },
		"RecallRegion": func(i int) { must(d.RecallRegion(Tile{13, i, 20})) },
		"RecallWork":   func(i int) { must(d.RecallWork(VolunteerID(1000 + i))) },
	} {
		var recalls, passes []time.Duration
		before := must(d.Progress()).Finished
		for i := range 11 {
			began := time.Now()
			recall(i)
			recalled := time.Now()
			must(d.Progress())
			recalls, passes = append(recalls, recalled.Sub(began)), append(passes, time.Since(recalled))
		}
		slices.Sort(recalls)
		slices.Sort(passes)
		squares := (before - must(d.Progress()).Finished) >> 28 / 11
		t.Logf("%s took %v for %d squares, and Progress %v", name, recalls[5], squares, passes[5])
		if squares < 12 || recalls[5] > 10*passes[5] {
			t.Fail()
		}
	}
}
