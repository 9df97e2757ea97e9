package dispatcher

import (
	"testing"
	"time"
)

// inTenSeconds makes a run of calls, and gives up as soon as they've taken longer than that.
func inTenSeconds(t *testing.T, calls int, call func(i int)) {
	t.Helper()
	began := time.Now()
	for i := range calls {
		call(i)
		if time.Since(began) > 10*time.Second {
			t.Fatalf("only %d of %d calls were made in 10 s", i+1, calls)
		}
	}
	t.Logf("%d calls took %v", calls, time.Since(began))
}

// pieces cuts a tile into those of a deeper zoom, row by row.
func pieces(tile Tile, zoom int) (cut []Tile) {
	side := 1 << (zoom - tile.Zoom)
	for i := range side * side {
		cut = append(cut, Tile{zoom, tile.X*side + i%side, tile.Y*side + i/side})
	}
	return cut
}

func countStages(d *Dispatcher) map[Stage]int {
	counts := map[Stage]int{}
	for _, square := range must(d.Squares()) {
		counts[square.Stage]++
	}
	return counts
}

func TestSmallPicturesInALargeProject(t *testing.T) {
	area := grid(316)
	var pictures []Tile
	for _, square := range area[:10_000] {
		pictures = append(pictures, pieces(square, 18)...)
	}

	t.Run("regained", func(t *testing.T) {
		d := project(t, DefaultSettings(), area...)
		check(d.LoseImagery(Tile{}))
		inTenSeconds(t, len(pictures), func(i int) { check(d.RegainImagery(pictures[i])) })
		expect(t, countStages(d), map[Stage]int{ToTrace: 10_000, NoImagery: 89_856})
	})
	t.Run("lost", func(t *testing.T) {
		d := project(t, DefaultSettings(), area...)
		inTenSeconds(t, len(pictures), func(i int) { check(d.LoseImagery(pictures[i])) })
		expect(t, countStages(d), map[Stage]int{NoImagery: 10_000, ToTrace: 89_856})
	})
}
