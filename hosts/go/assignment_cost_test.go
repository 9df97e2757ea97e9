// What it costs to hand out squares, and to have thousands out.

package dispatcher

import (
	"math/rand"
	"testing"
)

func TestThousandsAskForTheNextSquare(t *testing.T) {
	const people = 5000
	middle := Tile{16, 158, 158}
	d := project(t, DefaultSettings(), grid(316)...)
	check(d.SetPriorities([]PriorityArea{{middle, 1}}))

	var handed []Tile
	inTenSeconds(t, people, func(i int) {
		check(d.SetVolunteer(VolunteerID(i), Newcomer))
		work := must(d.Next(VolunteerID(i), start))
		expect(t, work.Task, Trace)
		handed = append(handed, work.Tile)
	})

	expect(t, handed[0], middle)
	out := map[Tile]bool{}
	for _, tile := range handed {
		out[tile] = true
	}
	expect(t, len(out), people)
	for tile := range out {
		expect(t, out[Tile{16, tile.X + 1, tile.Y}] || out[Tile{16, tile.X, tile.Y + 1}], false)
	}
}

// Every square is out or held back, so Next passes over them all, as it does if all are set aside.
func TestSquaresThatAreOutCostNoMoreThanOthers(t *testing.T) {
	layouts := map[string]struct {
		side  int
		zooms []int // Each tile of the grid is cut to one of these.
	}{"one size": {150, []int{16}}, "mixed sizes": {64, []int{16, 16, 17, 18}}, "a few huge": {7, []int{16, 21}}}
	for kind, layout := range layouts {
		rng := rand.New(rand.NewSource(1))
		var area []Tile
		for _, tile := range grid(layout.side) {
			area = append(area, pieces(tile, layout.zooms[rng.Intn(len(layout.zooms))])...)
		}
		idle, busy := project(t, DefaultSettings(), area...), project(t, DefaultSettings(), area...)
		check(idle.LoseImagery(Tile{}))
		for i, at := range rng.Perm(len(area)) {
			check(busy.SetVolunteer(VolunteerID(10+i), Newcomer))
			must(busy.Choose(VolunteerID(10+i), area[at], start))
		}

		next := func(d *Dispatcher) func() {
			return func() { expect(t, must(d.Next(1, start)), nil) }
		}
		restore := func(d *Dispatcher) func() {
			saved := must(d.Save())
			return func() { must(Restore(saved)).Close() }
		}
		t.Run(kind+"/Next", func(t *testing.T) { expectCostWithin(t, 30, bestOfThree, next(idle), next(busy)) })
		t.Run(kind+"/Restore", func(t *testing.T) { expectCostWithin(t, 5, bestOfThree, restore(idle), restore(busy)) })
	}
}

// Choosing has about a millisecond, so it has to beat the one pass that Progress makes.
func TestChoosingInALargeProjectIsQuick(t *testing.T) {
	const people = 1000
	area := grid(317) // The side is odd, so every other square makes a checkerboard.
	d := project(t, DefaultSettings(), area...)

	for id := range VolunteerID(people) {
		check(d.SetVolunteer(id, Newcomer))
	}

	out := 0
	choose := func() {
		far := area[len(area)-1-2*out]
		expect(t, must(d.Choose(VolunteerID(out), far, start)).Tile, far)
		out++
	}
	for range people - medianOfEleven.runs { // Only the last choices are timed.
		choose()
	}
	expectCostWithin(t, 1, medianOfEleven, func() { must(d.Progress()) }, choose)
}
