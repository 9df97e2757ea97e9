package dispatcher

import (
	"math/rand"
	"slices"
	"testing"
	"time"
)

// inTenSeconds makes a run of calls, and gives up as soon as they've taken longer than that.
func inTenSeconds(t *testing.T, calls int, call func(i int)) {
	t.Helper()
	began := time.Now()
	for i := range calls {
		call(i)
		if time.Since(began) > 10*time.Second {
			t.Fatalf("only %d of %d calls were made in 10 s", i+1, calls)
		}
	}
	t.Logf("%d calls took %v", calls, time.Since(began))
}

// pieces cuts a tile into those of a deeper zoom, row by row.
func pieces(tile Tile, zoom int) (cut []Tile) {
	side := 1 << (zoom - tile.Zoom)
	for i := range side * side {
		cut = append(cut, Tile{zoom, tile.X*side + i%side, tile.Y*side + i/side})
	}
	return cut
}

func countStages(d *Dispatcher) map[Stage]int {
	counts := map[Stage]int{}
	for _, square := range must(d.Squares()) {
		counts[square.Stage]++
	}
	return counts
}

func TestSmallPicturesInALargeProject(t *testing.T) {
	area := grid(316)
	var pictures []Tile
	for _, square := range area[:10_000] {
		pictures = append(pictures, pieces(square, 18)...)
	}

	t.Run("regained", func(t *testing.T) {
		d := project(t, DefaultSettings(), area...)
		check(d.LoseImagery(Tile{}))
		inTenSeconds(t, len(pictures), func(i int) { check(d.RegainImagery(pictures[i])) })
		expect(t, countStages(d), map[Stage]int{ToTrace: 10_000, NoImagery: 89_856})
	})
	t.Run("lost", func(t *testing.T) {
		d := project(t, DefaultSettings(), area...)
		inTenSeconds(t, len(pictures), func(i int) { check(d.LoseImagery(pictures[i])) })
		expect(t, countStages(d), map[Stage]int{NoImagery: 10_000, ToTrace: 89_856})
	})
}

// expectSameCost fails if the hard job takes over `times` as long as the easy one. Each is the best
// of three, since a pause of the machine's shouldn't count.
func expectSameCost(t *testing.T, times time.Duration, easy, hard func()) {
	t.Helper()
	best := func(job func()) time.Duration {
		var runs []time.Duration
		for range 3 {
			began := time.Now()
			job()
			runs = append(runs, time.Since(began))
		}
		return slices.Min(runs)
	}
	usual, taken := best(easy), best(hard)
	t.Logf("the easy job took %v, and the hard one %v", usual, taken)
	if taken > times*usual {
		t.Fail()
	}
}

// The large project is 400 times the small one, and each region reaches the same squares in both.
func TestARegionCostsByWhatItReaches(t *testing.T) {
	small, large := project(t, DefaultSettings(), grid(16)...), project(t, DefaultSettings(), grid(320)...)
	regions := map[string]func(rng *rand.Rand) Tile{
		"part of a square": func(rng *rand.Rand) Tile {
			zoom := 17 + rng.Intn(14)
			return Tile{zoom, rng.Intn(16 << (zoom - 16)), rng.Intn(16 << (zoom - 16))}
		},
		"a square":      func(rng *rand.Rand) Tile { return Tile{16, rng.Intn(16), rng.Intn(16)} },
		"a few squares": func(rng *rand.Rand) Tile { return Tile{14, rng.Intn(4), rng.Intn(4)} },
		"no square": func(rng *rand.Rand) Tile {
			zoom := 1 + rng.Intn(30)
			return Tile{zoom, rng.Intn(1 << zoom), 1 << (zoom - 1)}
		},
	}
	calls := map[string]func(d *Dispatcher, region Tile){
		"LoseImagery":   func(d *Dispatcher, region Tile) { check(d.LoseImagery(region)) },
		"RegainImagery": func(d *Dispatcher, region Tile) { check(d.RegainImagery(region)) },
		"RecallRegion":  func(d *Dispatcher, region Tile) { must(d.RecallRegion(region)) },
	}
	for kind, draw := range regions {
		for name, call := range calls {
			job := func(d *Dispatcher) {
				rng := rand.New(rand.NewSource(1))
				for range 500 {
					call(d, draw(rng))
				}
			}
			t.Run(kind+"/"+name, func(t *testing.T) { expectSameCost(t, 10, func() { job(small) }, func() { job(large) }) })
		}
	}
}

func TestThousandsAskForTheNextSquare(t *testing.T) {
	const people = 5000
	middle := Tile{16, 158, 158}
	d := project(t, DefaultSettings(), grid(316)...)
	check(d.SetPriorities([]PriorityArea{{middle, 1}}))

	var handed []Tile
	inTenSeconds(t, people, func(i int) {
		check(d.SetVolunteer(VolunteerID(i), Newcomer))
		work := must(d.Next(VolunteerID(i), start))
		expect(t, work.Task, Trace)
		handed = append(handed, work.Tile)
	})

	expect(t, handed[0], middle)
	out := map[Tile]bool{}
	for _, tile := range handed {
		out[tile] = true
	}
	expect(t, len(out), people)
	for tile := range out {
		expect(t, out[Tile{16, tile.X + 1, tile.Y}] || out[Tile{16, tile.X, tile.Y + 1}], false)
	}
}

// Every square is out or held back, so Next passes over them all, as it does if all are set aside.
func TestSquaresThatAreOutCostNoMoreThanOthers(t *testing.T) {
	layouts := map[string]struct {
		side  int
		zooms []int // Each tile of the grid is cut to one of these.
	}{"one size": {150, []int{16}}, "mixed sizes": {64, []int{16, 16, 17, 18}}, "a few huge": {7, []int{16, 21}}}
	for kind, layout := range layouts {
		rng := rand.New(rand.NewSource(1))
		var area []Tile
		for _, tile := range grid(layout.side) {
			area = append(area, pieces(tile, layout.zooms[rng.Intn(len(layout.zooms))])...)
		}
		idle, busy := project(t, DefaultSettings(), area...), project(t, DefaultSettings(), area...)
		check(idle.LoseImagery(Tile{}))
		for i, at := range rng.Perm(len(area)) {
			check(busy.SetVolunteer(VolunteerID(10+i), Newcomer))
			must(busy.Choose(VolunteerID(10+i), area[at], start))
		}

		next := func(d *Dispatcher) func() {
			return func() { expect(t, must(d.Next(1, start)), nil) }
		}
		restore := func(d *Dispatcher) func() {
			saved := must(d.Save())
			return func() { must(Restore(saved)).Close() }
		}
		t.Run(kind+"/Next", func(t *testing.T) { expectSameCost(t, 30, next(idle), next(busy)) })
		t.Run(kind+"/Restore", func(t *testing.T) { expectSameCost(t, 5, restore(idle), restore(busy)) })
	}
}

func shuffled(tiles []Tile) []Tile {
	tiles = slices.Clone(tiles)
	rand.New(rand.NewSource(1)).Shuffle(len(tiles), func(i, j int) { tiles[i], tiles[j] = tiles[j], tiles[i] })
	return tiles
}

func TestALargeSquareInSmallPictures(t *testing.T) {
	square := Tile{11, 0, 0}
	rows := pieces(square, 20)
	for order, pictures := range map[string][]Tile{"row by row": rows, "shuffled": shuffled(rows)} {
		t.Run(order, func(t *testing.T) {
			d := project(t, DefaultSettings(), square)
			inTenSeconds(t, len(pictures), func(i int) { check(d.LoseImagery(pictures[i])) })
			expect(t, countStages(d), map[Stage]int{NoImagery: 1})

			d = must(Restore(must(d.Save())))
			defer d.Close()
			last := len(pictures) - 1
			inTenSeconds(t, last, func(i int) { check(d.RegainImagery(pictures[i])) })
			expect(t, countStages(d), map[Stage]int{NoImagery: 1})
			check(d.RegainImagery(pictures[last]))
			expect(t, countStages(d), map[Stage]int{ToTrace: 1})
		})
	}
}

// The same calls are made on some ground that's cut into 256 squares, and on it as one square.
func TestAPictureCostsTheSameHoweverManyItsSquareHas(t *testing.T) {
	square := Tile{12, 0, 0}
	rows := pieces(square, 19)
	rng := rand.New(rand.NewSource(1))
	var mixed []Tile
	for range rows {
		zoom := 19 + rng.Intn(12)
		mixed = append(mixed, Tile{zoom, rng.Intn(1 << (zoom - square.Zoom)), rng.Intn(1 << (zoom - square.Zoom))})
	}
	checkered := slices.DeleteFunc(slices.Clone(rows), func(tile Tile) bool { return (tile.X+tile.Y)%2 == 0 })

	for kind, pictures := range map[string]struct{ lost, regained []Tile }{
		"rows":          {rows, rows},
		"shuffled":      {shuffled(rows), shuffled(rows)},
		"checkered":     {checkered, shuffled(checkered)},
		"small holes":   {[]Tile{square}, mixed},
		"larger clouds": {slices.Concat(mixed, pieces(square, 18)), rows},
		"larger mends":  {mixed, pieces(square, 18)},
	} {
		t.Run(kind, func(t *testing.T) {
			job := func(area ...Tile) {
				d := must(New(area, DefaultSettings()))
				defer d.Close()
				inTenSeconds(t, len(pictures.lost), func(i int) { check(d.LoseImagery(pictures.lost[i])) })
				inTenSeconds(t, len(pictures.regained), func(i int) { check(d.RegainImagery(pictures.regained[i])) })
			}
			expectSameCost(t, 5, func() { job(pieces(square, 16)...) }, func() { job(square) })
		})
	}
}
