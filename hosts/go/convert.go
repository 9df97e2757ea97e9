package dispatcher

// #include "lib/dispatcher.h"
import "C"

import (
	"time"
	"unsafe"
)

var problems = [...]error{
	C.dispatcher_Problem_invalid_tile:       ErrInvalidTile,
	C.dispatcher_Problem_empty_area:         ErrEmptyArea,
	C.dispatcher_Problem_overlapping_area:   ErrOverlappingArea,
	C.dispatcher_Problem_invalid_settings:   ErrInvalidSettings,
	C.dispatcher_Problem_invalid_urgency:    ErrInvalidUrgency,
	C.dispatcher_Problem_unknown_volunteer:  ErrUnknownVolunteer,
	C.dispatcher_Problem_not_held:           ErrNotHeld,
	C.dispatcher_Problem_wrong_outcome:      ErrWrongOutcome,
	C.dispatcher_Problem_unknown_square:     ErrUnknownSquare,
	C.dispatcher_Problem_too_small_to_split: ErrTooSmallToSplit,
	C.dispatcher_Problem_imagery_lost:       ErrImageryLost,
	C.dispatcher_Problem_damaged_save:       ErrDamagedSave,
}

var experiences = map[Experience]C.dispatcher_Experience{
	Newcomer:    C.dispatcher_Experience_newcomer,
	Experienced: C.dispatcher_Experience_experienced,
}

var outcomes = map[Outcome]C.dispatcher_Outcome{
	Traced:     C.dispatcher_Outcome_traced,
	Crowded:    C.dispatcher_Outcome_crowded,
	Approved:   C.dispatcher_Outcome_approved,
	Rejected:   C.dispatcher_Outcome_rejected,
	BadImagery: C.dispatcher_Outcome_no_imagery,
	Skipped:    C.dispatcher_Outcome_skipped,
}

var tasks = [...]Task{C.dispatcher_Task_trace: Trace, C.dispatcher_Task_review: Review}

var stages = [...]Stage{
	C.dispatcher_Stage_to_trace:   ToTrace,
	C.dispatcher_Stage_tracing:    Tracing,
	C.dispatcher_Stage_to_review:  ToReview,
	C.dispatcher_Stage_reviewing:  Reviewing,
	C.dispatcher_Stage_finished:   Finished,
	C.dispatcher_Stage_no_imagery: NoImagery,
}

// member reads one member of a C union, which cgo shows only as bytes.
func member[T, Union any](union *Union) *T { return (*T)(unsafe.Pointer(union)) }

// problem returns the error for the union of a result that failed.
func problem[Union any](union *Union) error { return problems[*member[C.dispatcher_Problem](union)] }

// toMoment tests the time's range, since a time outside it would abort the library.
func toMoment(t time.Time) (C.dispatcher_Moment, error) {
	const limit = 18_000 * 365.25 * 24 * 60 * 60
	if t.Unix() < -limit || t.Unix() > limit {
		return 0, ErrInvalidTime
	}
	return C.dispatcher_Moment(t.UnixMicro()), nil
}

func fromMoment(m C.dispatcher_Moment) time.Time { return time.UnixMicro(int64(m)).UTC() }

func toAddress(t Tile) C.dispatcher_Address {
	return C.dispatcher_Address{zoom: C.int64_t(t.Zoom), x: C.int64_t(t.X), y: C.int64_t(t.Y)}
}

func fromAddress(a C.dispatcher_Address) Tile { return Tile{int(a.zoom), int(a.x), int(a.y)} }

func toPriorityArea(a PriorityArea) C.dispatcher_PriorityArea {
	return C.dispatcher_PriorityArea{tile: toAddress(a.Tile), urgency: C.int64_t(a.Urgency)}
}

func toTicket(t Ticket) *C.dispatcher_Ticket {
	return &C.dispatcher_Ticket{volunteer: C.int64_t(t.Volunteer), tile: toAddress(t.Tile), serial: C.int64_t(t.Serial)}
}

func fromAssignment(a C.dispatcher_AssignmentOrNone) *Assignment {
	if !a.is_some {
		return nil
	}
	ticket := a.value.ticket
	return &Assignment{
		Ticket: Ticket{VolunteerID(ticket.volunteer), fromAddress(ticket.tile), int64(ticket.serial)},
		Task:   tasks[a.value.task],
		Due:    fromMoment(a.value.due),
		IsVoid: bool(a.value.is_void),
	}
}

func fromVolunteer(v C.dispatcher_IntOrNone) *VolunteerID {
	if !v.is_some {
		return nil
	}
	id := VolunteerID(v.value)
	return &id
}

func fromSquareView(s C.dispatcher_SquareView) Square {
	return Square{fromAddress(s.tile), stages[s.stage], fromAssignment(s.assignment), fromVolunteer(s.tracer), fromVolunteer(s.approver)}
}

func convertAll[From, To any](items []From, convert func(From) To) []To {
	converted := make([]To, len(items))
	for i, item := range items {
		converted[i] = convert(item)
	}
	return converted
}
