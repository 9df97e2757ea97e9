// Flood is a small caller of the library. It plays the server while a dozen volunteers map a
// flooded town, and draws the map as it fills in.
package main

import (
	"fmt"
	"io"
	"log"
	"math/rand"
	"os"
	"time"

	"dispatcher"
)

const (
	zoom          = 14
	west, north   = 12300, 7060
	width, height = 16, 6
	volunteers    = 12
	careless      = dispatcher.VolunteerID(1) // A newcomer, half of whose work has mistakes.
	roundTime     = 20 * time.Minute
	cloudClears   = 12 // The round in which new pictures arrive.
)

var (
	hospital = dispatcher.Tile{Zoom: zoom, X: west + 4, Y: north + 3}
	cloud    = dispatcher.Tile{Zoom: zoom - 1, X: west/2 + 5, Y: north / 2}
)

type server struct {
	project     *dispatcher.Dispatcher
	now         time.Time
	random      *rand.Rand
	hasMistakes map[dispatcher.Tile]bool // This stands in for the maps.
}

func main() {
	if err := run(os.Stdout); err != nil {
		log.Fatal(err)
	}
}

func run(out io.Writer) error {
	var area []dispatcher.Tile
	for i := range width * height {
		area = append(area, dispatcher.Tile{Zoom: zoom, X: west + i%width, Y: north + i/width})
	}
	project, err := dispatcher.New(area, dispatcher.DefaultSettings())
	if err != nil {
		return err
	}
	defer project.Close()

	s := server{
		project:     project,
		now:         time.Date(2027, 1, 7, 8, 0, 0, 0, time.UTC),
		random:      rand.New(rand.NewSource(1)),
		hasMistakes: map[dispatcher.Tile]bool{},
	}
	if err := s.setUp(area); err != nil {
		return err
	}

	fmt.Fprintln(out, legend)
	for round := 0; ; round++ {
		if round == cloudClears {
			if err := project.RegainImagery(cloud); err != nil {
				return err
			}
		}
		assignments, err := s.handOut()
		if err != nil {
			return err
		}
		if len(assignments) == 0 && round >= cloudClears {
			return s.draw(out)
		}
		if round%5 == 0 {
			if err := s.draw(out); err != nil {
				return err
			}
		}

		s.now = s.now.Add(roundTime)
		for _, work := range assignments {
			if _, err := project.Report(work.Ticket, s.do(work), s.now); err != nil {
				return err
			}
		}
	}
}

// setUp reports what the server knows at the start.
func (s *server) setUp(area []dispatcher.Tile) error {
	for id := range dispatcher.VolunteerID(volunteers) {
		experience := dispatcher.Newcomer
		if id%3 == 0 {
			experience = dispatcher.Experienced
		}
		if err := s.project.SetVolunteer(id, experience); err != nil {
			return err
		}
	}
	for _, tile := range area {
		// The town is densest around its hospital.
		across, down := tile.X-hospital.X, tile.Y-hospital.Y
		if _, err := s.project.SetFeatures(tile, uint(700/(1+across*across+down*down))); err != nil {
			return err
		}
	}
	if err := s.project.LoseImagery(cloud); err != nil {
		return err
	}
	return s.project.SetPriorities([]dispatcher.PriorityArea{{Tile: hospital, Urgency: 1}})
}

func (s *server) handOut() (assignments []dispatcher.Assignment, err error) {
	for id := range dispatcher.VolunteerID(volunteers) {
		work, err := s.project.Next(id, s.now)
		if err != nil {
			return nil, err
		}
		if work != nil {
			assignments = append(assignments, *work)
		}
	}
	return assignments, nil
}

// do plays the volunteer.
func (s *server) do(work dispatcher.Assignment) dispatcher.Outcome {
	switch {
	case work.Task == dispatcher.Trace:
		s.hasMistakes[work.Tile] = work.Volunteer == careless && s.random.Intn(2) == 1
		return dispatcher.Traced
	case s.hasMistakes[work.Tile]:
		return dispatcher.Rejected
	default:
		return dispatcher.Approved
	}
}
