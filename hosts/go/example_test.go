package dispatcher_test

import (
	"fmt"
	"log"
	"time"

	"dispatcher"
)

func check(err error) {
	if err != nil {
		log.Fatal(err)
	}
}

func Example() {
	town := dispatcher.Tile{Zoom: 14, X: 12304, Y: 7063}
	fields := dispatcher.Tile{Zoom: 14, X: 12303, Y: 7063}
	project, err := dispatcher.New([]dispatcher.Tile{fields, town}, dispatcher.DefaultSettings())
	check(err)
	defer project.Close()

	check(project.SetPriorities([]dispatcher.PriorityArea{{Tile: town, Urgency: 1}}))
	check(project.SetVolunteer(7, dispatcher.Newcomer))

	work, err := project.Next(7, time.Now())
	check(err)
	if work != nil { // It's nil if there's nothing for them just now.
		stage, err := project.Report(work.Ticket, dispatcher.Traced, time.Now())
		check(err)
		fmt.Println(work.Task, work.Tile, stage)
	}
	// Output: trace {14 12304 7063} to_review
}
