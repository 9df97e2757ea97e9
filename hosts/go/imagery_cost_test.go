// What it costs to lose and regain pictures in small tiles.

package dispatcher

import (
	"math/rand"
	"slices"
	"testing"
)

func TestSmallPicturesInALargeProject(t *testing.T) {
	area := grid(316)
	var pictures []Tile
	for _, square := range area[:10_000] {
		pictures = append(pictures, pieces(square, 18)...)
	}

	t.Run("regained", func(t *testing.T) {
		d := project(t, DefaultSettings(), area...)
		check(d.LoseImagery(Tile{}))
		inTenSeconds(t, len(pictures), func(i int) { check(d.RegainImagery(pictures[i])) })
		expect(t, countStages(d), map[Stage]int{ToTrace: 10_000, NoImagery: 89_856})
	})
	t.Run("lost", func(t *testing.T) {
		d := project(t, DefaultSettings(), area...)
		inTenSeconds(t, len(pictures), func(i int) { check(d.LoseImagery(pictures[i])) })
		expect(t, countStages(d), map[Stage]int{NoImagery: 10_000, ToTrace: 89_856})
	})
}

func TestALargeSquareInSmallPictures(t *testing.T) {
	square := Tile{11, 0, 0}
	rows := pieces(square, 20)
	for kind, pictures := range map[string]struct{ lost, regained []Tile }{
		"row by row": {rows, rows},
		"shuffled":   {shuffled(rows), shuffled(rows)},
		"lost whole": {[]Tile{square}, shuffled(pieces(square, 18))},
	} {
		t.Run(kind, func(t *testing.T) {
			d := project(t, DefaultSettings(), square)
			inTenSeconds(t, len(pictures.lost), func(i int) { check(d.LoseImagery(pictures.lost[i])) })
			expect(t, countStages(d), map[Stage]int{NoImagery: 1})

			// All of it stays set aside until the last piece, even across restarts.
			d = reopen(t, must(d.Save()))
			last := len(pictures.regained) - 1
			inTenSeconds(t, last, func(i int) {
				check(d.RegainImagery(pictures.regained[i]))
				if i == last/2 {
					d = reopen(t, must(d.Save()))
				}
				expect(t, must(d.Progress()).NoImagery, areaOf(1, square.Zoom))
			})
			expect(t, countStages(d), map[Stage]int{NoImagery: 1})
			check(d.RegainImagery(pictures.regained[last]))
			expect(t, must(d.Squares()), []Square{{Tile: square, Stage: ToTrace}})
		})
	}
}

// The same calls are made on some ground that's cut into 256 squares, and on it as one square.
func TestAPictureCostsTheSameHoweverManyItsSquareHas(t *testing.T) {
	square := Tile{12, 0, 0}
	rows := pieces(square, 19)
	rng := rand.New(rand.NewSource(1))
	var mixed []Tile
	for range rows {
		zoom := 19 + rng.Intn(12)
		mixed = append(mixed, Tile{zoom, rng.Intn(1 << (zoom - square.Zoom)), rng.Intn(1 << (zoom - square.Zoom))})
	}
	checkered := slices.DeleteFunc(slices.Clone(rows), func(tile Tile) bool { return (tile.X+tile.Y)%2 == 0 })

	for kind, pictures := range map[string]struct{ lost, regained []Tile }{
		"rows":          {rows, rows},
		"shuffled":      {shuffled(rows), shuffled(rows)},
		"checkered":     {checkered, shuffled(checkered)},
		"small holes":   {[]Tile{square}, mixed},
		"larger clouds": {slices.Concat(mixed, pieces(square, 18)), rows},
		"larger mends":  {mixed, pieces(square, 18)},
	} {
		t.Run(kind, func(t *testing.T) {
			job := func(area ...Tile) {
				d := must(New(area, DefaultSettings()))
				defer d.Close()
				inTenSeconds(t, len(pictures.lost), func(i int) { check(d.LoseImagery(pictures.lost[i])) })
				inTenSeconds(t, len(pictures.regained), func(i int) { check(d.RegainImagery(pictures.regained[i])) })
			}
			expectCostWithin(t, 5, bestOfThree, func() { job(pieces(square, 16)...) }, func() { job(square) })
		})
	}
}
