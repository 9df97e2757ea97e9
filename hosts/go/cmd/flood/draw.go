package main

import (
	"bytes"
	"fmt"
	"io"

	"dispatcher"
)

const legend = ". to trace   T tracing   ? to review   R reviewing   # finished   ~ no imagery"

var symbols = map[dispatcher.Stage]byte{
	dispatcher.ToTrace:   '.',
	dispatcher.Tracing:   'T',
	dispatcher.ToReview:  '?',
	dispatcher.Reviewing: 'R',
	dispatcher.Finished:  '#',
	dispatcher.NoImagery: '~',
}

// draw prints the map, with a symbol for each quarter of the first squares.
func (s *server) draw(out io.Writer) error {
	squares, err := s.project.Squares()
	if err != nil {
		return err
	}
	progress, err := s.project.Progress()
	if err != nil {
		return err
	}
	reviewed, err := s.project.ReviewPercent(careless)
	if err != nil {
		return err
	}

	rows := make([][]byte, 2*height)
	for y := range rows {
		rows[y] = bytes.Repeat([]byte(" "), 4*width-1)
	}
	for _, square := range squares {
		side := 1 << (zoom + 1 - square.Tile.Zoom)
		left, top := square.Tile.X*side-2*west, square.Tile.Y*side-2*north
		for i := range side * side {
			rows[top+i/side][2*(left+i%side)] = symbols[square.Stage]
		}
	}

	_, err = fmt.Fprintf(out, "\n%s  %d%% finished; %d%% of the careless newcomer's work is reviewed\n%s\n",
		s.now.Format("15:04"), 100*progress.Finished/progress.Total, reviewed, bytes.Join(rows, []byte("\n")))
	return err
}
