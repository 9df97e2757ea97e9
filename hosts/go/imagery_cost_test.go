// What it costs to lose and regain pictures in small tiles.

package dispatcher

import (
	"math/rand"
	"slices"
	"testing"
	"time"
)

func TestSmallPicturesInALargeProject(t *testing.T) {
	area := grid(316)
	var pictures []Tile
	for _, square := range area[:10_000] {
		pictures = append(pictures, pieces(square, 18)...)
	}

	t.Run("regained", func(t *testing.T) {
		d := project(t, DefaultSettings(), area...)
		check(d.LoseImagery(Tile{}))
		inTenSeconds(t, len(pictures), func(i int) { check(d.RegainImagery(pictures[i])) })
		expect(t, countStages(d), map[Stage]int{ToTrace: 10_000, NoImagery: 89_856})
	})
	t.Run("lost", func(t *testing.T) {
		d := project(t, DefaultSettings(), area...)
		inTenSeconds(t, len(pictures), func(i int) { check(d.LoseImagery(pictures[i])) })
		expect(t, countStages(d), map[Stage]int{NoImagery: 10_000, ToTrace: 89_856})
	})
}

func TestALargeSquareInSmallPictures(t *testing.T) {
	square := Tile{11, 0, 0}
	rows := pieces(square, 20)
	for order, pictures := range map[string][]Tile{"row by row": rows, "shuffled": shuffled(rows)} {
		t.Run(order, func(t *testing.T) {
			d := project(t, DefaultSettings(), square)
			inTenSeconds(t, len(pictures), func(i int) { check(d.LoseImagery(pictures[i])) })
			expect(t, countStages(d), map[Stage]int{NoImagery: 1})

			d = must(Restore(must(d.Save())))
			defer d.Close()
			last := len(pictures) - 1
			inTenSeconds(t, last, func(i int) { check(d.RegainImagery(pictures[i])) })
			expect(t, countStages(d), map[Stage]int{NoImagery: 1})
			check(d.RegainImagery(pictures[last]))
			expect(t, countStages(d), map[Stage]int{ToTrace: 1})
		})
	}
}

// The same calls are made on some ground that's cut into 256 squares, and on it as one square.
func TestAPictureCostsTheSameHoweverManyItsSquareHas(t *testing.T) {
	square := Tile{12, 0, 0}
	rows := pieces(square, 19)
	rng := rand.New(rand.NewSource(1))
	var mixed []Tile
	for range rows {
		zoom := 19 + rng.Intn(12)
		mixed = append(mixed, Tile{zoom, rng.Intn(1 << (zoom - square.Zoom)), rng.Intn(1 << (zoom - square.Zoom))})
	}
	checkered := slices.DeleteFunc(slices.Clone(rows), func(tile Tile) bool { return (tile.X+tile.Y)%2 == 0 })

	for kind, pictures := range map[string]struct{ lost, regained []Tile }{
		"rows":          {rows, rows},
		"shuffled":      {shuffled(rows), shuffled(rows)},
		"checkered":     {checkered, shuffled(checkered)},
		"small holes":   {[]Tile{square}, mixed},
		"larger clouds": {slices.Concat(mixed, pieces(square, 18)), rows},
		"larger mends":  {mixed, pieces(square, 18)},
	} {
		t.Run(kind, func(t *testing.T) {
			job := func(area ...Tile) {
				d := must(New(area, DefaultSettings()))
				defer d.Close()
				inTenSeconds(t, len(pictures.lost), func(i int) { check(d.LoseImagery(pictures.lost[i])) })
				inTenSeconds(t, len(pictures.regained), func(i int) { check(d.RegainImagery(pictures.regained[i])) })
			}
			expectCostWithin(t, 5, bestOfThree, func() { job(pieces(square, 16)...) }, func() { job(square) })
		})
	}
}

// With -v, this prints what a piece costs.
func TestPicturesComeBackInThousandsOfPieces(t *testing.T) {
	const side = 128
	square := Tile{9, 0, 0} // It holds just the grid.
	d := project(t, DefaultSettings(), square)
	check(d.LoseImagery(square))

	pieces := grid(side)
	rand.New(rand.NewSource(1)).Shuffle(len(pieces), func(i, j int) { pieces[i], pieces[j] = pieces[j], pieces[i] })
	began := time.Now()
	for i, piece := range pieces {
		if i == len(pieces)/2 {
			d = must(Restore(must(d.Save())))
			defer d.Close()
		}
		expect(t, must(d.Progress()).NoImagery, areaOf(side*side, 16))
		check(d.RegainImagery(piece))
	}
	t.Logf("%v for each of %d pieces", time.Since(began)/time.Duration(len(pieces)), len(pieces))
	expect(t, must(d.Squares()), []Square{{Tile: square, Stage: ToTrace}})
}
