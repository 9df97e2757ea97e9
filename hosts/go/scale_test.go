package dispatcher

import (
	"math/rand"
	"slices"
	"testing"
	"time"
)

// inTenSeconds makes a run of calls, and gives up as soon as they've taken longer than that.
func inTenSeconds(t *testing.T, calls int, call func(i int)) {
	t.Helper()
	began := time.Now()
	for i := range calls {
		call(i)
		if time.Since(began) > 10*time.Second {
			t.Fatalf("only %d of %d calls were made in 10 s", i+1, calls)
		}
	}
	t.Logf("%d calls took %v", calls, time.Since(began))
}

// pieces cuts a tile into those of a deeper zoom, row by row.
func pieces(tile Tile, zoom int) (cut []Tile) {
	side := 1 << (zoom - tile.Zoom)
	for i := range side * side {
		cut = append(cut, Tile{zoom, tile.X*side + i%side, tile.Y*side + i/side})
	}
	return cut
}

func countStages(d *Dispatcher) map[Stage]int {
	counts := map[Stage]int{}
	for _, square := range must(d.Squares()) {
		counts[square.Stage]++
	}
	return counts
}

func TestSmallPicturesInALargeProject(t *testing.T) {
	area := grid(316)
	var pictures []Tile
	for _, square := range area[:10_000] {
		pictures = append(pictures, pieces(square, 18)...)
	}

	t.Run("regained", func(t *testing.T) {
		d := project(t, DefaultSettings(), area...)
		check(d.LoseImagery(Tile{}))
		inTenSeconds(t, len(pictures), func(i int) { check(d.RegainImagery(pictures[i])) })
		expect(t, countStages(d), map[Stage]int{ToTrace: 10_000, NoImagery: 89_856})
	})
	t.Run("lost", func(t *testing.T) {
		d := project(t, DefaultSettings(), area...)
		inTenSeconds(t, len(pictures), func(i int) { check(d.LoseImagery(pictures[i])) })
		expect(t, countStages(d), map[Stage]int{NoImagery: 10_000, ToTrace: 89_856})
	})
}

// expectSameCost fails if a job takes much longer at the large size than at the small one. Each is
// the best of three, since a pause of the machine's shouldn't count.
func expectSameCost(t *testing.T, small, large func()) {
	t.Helper()
	best := func(job func()) time.Duration {
		var times []time.Duration
		for range 3 {
			began := time.Now()
			job()
			times = append(times, time.Since(began))
		}
		return slices.Min(times)
	}
	usual, taken := best(small), best(large)
	t.Logf("it took %v at the small size, and %v at the large", usual, taken)
	if taken > 10*usual {
		t.Fail()
	}
}

// The large project is 400 times the small one, and each region reaches the same squares in both.
func TestARegionCostsByWhatItReaches(t *testing.T) {
	small, large := project(t, DefaultSettings(), grid(16)...), project(t, DefaultSettings(), grid(320)...)
	regions := map[string]func(rng *rand.Rand) Tile{
		"part of a square": func(rng *rand.Rand) Tile {
			zoom := 17 + rng.Intn(14)
			return Tile{zoom, rng.Intn(16 << (zoom - 16)), rng.Intn(16 << (zoom - 16))}
		},
		"a square":      func(rng *rand.Rand) Tile { return Tile{16, rng.Intn(16), rng.Intn(16)} },
		"a few squares": func(rng *rand.Rand) Tile { return Tile{14, rng.Intn(4), rng.Intn(4)} },
		"no square": func(rng *rand.Rand) Tile {
			zoom := 1 + rng.Intn(30)
			return Tile{zoom, rng.Intn(1 << zoom), 1 << (zoom - 1)}
		},
	}
	calls := map[string]func(d *Dispatcher, region Tile){
		"LoseImagery":   func(d *Dispatcher, region Tile) { check(d.LoseImagery(region)) },
		"RegainImagery": func(d *Dispatcher, region Tile) { check(d.RegainImagery(region)) },
		"RecallRegion":  func(d *Dispatcher, region Tile) { must(d.RecallRegion(region)) },
	}
	for kind, draw := range regions {
		for name, call := range calls {
			job := func(d *Dispatcher) {
				rng := rand.New(rand.NewSource(1))
				for range 500 {
					call(d, draw(rng))
				}
			}
			t.Run(kind+"/"+name, func(t *testing.T) { expectSameCost(t, func() { job(small) }, func() { job(large) }) })
		}
	}
}

func TestThousandsAskForTheNextSquare(t *testing.T) {
	const people = 5000
	middle := Tile{16, 158, 158}
	d := project(t, DefaultSettings(), grid(316)...)
	check(d.SetPriorities([]PriorityArea{{middle, 1}}))

	var handed []Tile
	inTenSeconds(t, people, func(i int) {
		check(d.SetVolunteer(VolunteerID(i), Newcomer))
		work := must(d.Next(VolunteerID(i), start))
		expect(t, work.Task, Trace)
		handed = append(handed, work.Tile)
	})

	expect(t, handed[0], middle)
	out := map[Tile]bool{}
	for _, tile := range handed {
		out[tile] = true
	}
	expect(t, len(out), people)
	for tile := range out {
		expect(t, out[Tile{16, tile.X + 1, tile.Y}] || out[Tile{16, tile.X, tile.Y + 1}], false)
	}
}
