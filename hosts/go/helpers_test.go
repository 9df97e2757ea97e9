// The checks, tiles and projects that the tests share.

package dispatcher

import (
	"math/rand"
	"reflect"
	"slices"
	"testing"
	"time"
)

var start = time.Date(2027, 1, 7, 9, 0, 0, 0, time.UTC)

func check(err error) {
	if err != nil {
		panic(err)
	}
}

func must[T any](value T, err error) T {
	check(err)
	return value
}

func errorOf[T any](_ T, err error) error { return err }

func expect[T any](t *testing.T, got, want T) {
	t.Helper()
	if !reflect.DeepEqual(got, want) {
		t.Fatalf("got %+v, want %+v", got, want)
	}
}

// grid is a block of zoom 16 tiles in the north-west corner of the map, row by row.
func grid(side int) (area []Tile) {
	for i := range side * side {
		area = append(area, Tile{16, i % side, i / side})
	}
	return area
}

// pieces cuts a tile into those of a deeper zoom, row by row.
func pieces(tile Tile, zoom int) (cut []Tile) {
	side := 1 << (zoom - tile.Zoom)
	for i := range side * side {
		cut = append(cut, Tile{zoom, tile.X*side + i%side, tile.Y*side + i/side})
	}
	return cut
}

func shuffled(tiles []Tile) []Tile {
	tiles = slices.Clone(tiles)
	rand.New(rand.NewSource(1)).Shuffle(len(tiles), func(i, j int) { tiles[i], tiles[j] = tiles[j], tiles[i] })
	return tiles
}

// areaOf is what Progress counts for some squares of one zoom. Its unit is a tile of zoom 30, and
// each zoom's tiles have four times the area of the next one's.
func areaOf(squares, zoom int) int64 { return int64(squares) << (2 * (30 - zoom)) }

// project has a newcomer, 1, and an experienced volunteer, 2.
func project(t *testing.T, settings Settings, area ...Tile) *Dispatcher {
	d := must(New(area, settings))
	t.Cleanup(d.Close)
	check(d.SetVolunteer(1, Newcomer))
	check(d.SetVolunteer(2, Experienced))
	return d
}

// reopen restores a project, which is closed when the test ends.
func reopen(t *testing.T, saved []byte) *Dispatcher {
	d := must(Restore(saved))
	t.Cleanup(d.Close)
	return d
}

// does has a volunteer take their next assignment and report it.
func does(d *Dispatcher, id VolunteerID, outcome Outcome) Stage {
	return must(d.Report(must(d.Next(id, start)).Ticket, outcome, start))
}

// traceAll has newcomers trace a grid, with tracer(i) on the ith square. Next passes over the
// squares that are done, so this saves time by making one block urgent after another.
func traceAll(d *Dispatcher, area []Tile, tracer func(i int) VolunteerID) {
	var blocks []Tile
	sizes := map[Tile]int{}
	for _, tile := range area {
		block := Tile{10, tile.X >> 6, tile.Y >> 6}
		if sizes[block]++; sizes[block] == 1 {
			blocks = append(blocks, block)
		}
	}
	traced := 0
	for _, block := range blocks {
		check(d.SetPriorities([]PriorityArea{{block, 1}}))
		for range sizes[block] {
			id := tracer(traced)
			check(d.SetVolunteer(id, Newcomer))
			does(d, id, Traced)
			traced++
		}
	}
	check(d.SetPriorities(nil))
}

func countStages(d *Dispatcher) map[Stage]int {
	counts := map[Stage]int{}
	for _, square := range must(d.Squares()) {
		counts[square.Stage]++
	}
	return counts
}
