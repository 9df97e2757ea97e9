// What it costs to recall a few squares.

package dispatcher

import "testing"

// Progress makes one pass over the squares, which takes about a millisecond.
func TestASmallRecallInALargeProjectIsQuick(t *testing.T) {
	area := grid(316)
	d := project(t, DefaultSettings(), area...)
	traceAll(d, area, func(i int) VolunteerID { return VolunteerID(10 + i/48) })

	for name, recall := range map[string]func(i int){
		"a rejection":  func(int) { does(d, 2, Rejected) },
		"RecallRegion": func(i int) { must(d.RecallRegion(Tile{13, i, 20})) },
		"RecallWork":   func(i int) { must(d.RecallWork(VolunteerID(1000 + i))) },
	} {
		t.Run(name, func(t *testing.T) {
			before, recalls := must(d.Progress()).Finished, 0
			expectCostWithin(t, 10, medianOfEleven, func() { must(d.Progress()) }, func() {
				recall(recalls)
				recalls++
			})
			if before-must(d.Progress()).Finished < areaOf(12*recalls, 16) {
				t.Error("the recalls reached under 12 squares each, so their times say little")
			}
		})
	}
}
