// Package dispatcher hands volunteers squares of a disaster area to trace or review.
//
// It only converts values for the Stet library in lib/, which makes every decision.
package dispatcher

// #cgo LDFLAGS: ${SRCDIR}/lib/libdispatcher.a
// #include <stdlib.h>
// #include "lib/dispatcher.h"
//
// typedef struct { dispatcher_Heap heap; dispatcher_Dispatcher project; } State;
import "C"

import (
	"bytes"
	_ "embed"
	"fmt"
	"runtime"
	"sync"
	"time"
	"unsafe"
)

// This makes Go's build cache notice each new build of the library.
//
//go:embed lib/libdispatcher.a
var _ string

// Dispatcher is one mapping project. Any number of goroutines may use it at once.
type Dispatcher struct {
	mutex sync.Mutex
	state *C.State // In C's memory, since the library keeps pointers to it. It's nil once closed.
}

// New starts a project whose first squares are the tiles of area. Close it when you're done.
func New(area []Tile, settings Settings) (*Dispatcher, error) {
	tiles := convertAll(area, toAddress)
	slice := C.dispatcher_AddressSlice{data: unsafe.SliceData(tiles), size: C.size_t(len(tiles))}
	converted := C.dispatcher_Settings{
		lease_time:   C.dispatcher_Duration(settings.LeaseTime.Microseconds()),
		max_features: C.int64_t(settings.MaxFeatures),
		max_zoom:     C.int64_t(settings.MaxZoom),
	}
	return open(func(s *C.State, result *C.dispatcher_DispatcherOrProblem) C.dispatcher_TryStatus {
		return C.dispatcher_try_Dispatcher_new(&s.heap, slice, &converted, result)
	})
}

// Restore carries on a project from what Save returned. Close it when you're done.
func Restore(saved []byte) (*Dispatcher, error) {
	slice := C.dispatcher_Bytes{data: (*C.uint8_t)(unsafe.SliceData(saved)), size: C.size_t(len(saved))}
	return open(func(s *C.State, result *C.dispatcher_DispatcherOrProblem) C.dispatcher_TryStatus {
		return C.dispatcher_try_Dispatcher_restore(&s.heap, slice, result)
	})
}

// Close frees the project. Closing it again does nothing.
func (d *Dispatcher) Close() {
	d.mutex.Lock()
	defer d.mutex.Unlock()
	d.free()
}

// SetPriorities replaces all the priority areas. Squares that are out stay out.
func (d *Dispatcher) SetPriorities(areas []PriorityArea) error {
	converted := convertAll(areas, toPriorityArea)
	slice := C.dispatcher_PriorityAreaSlice{data: unsafe.SliceData(converted), size: C.size_t(len(converted))}
	return d.change(func(s *C.State, result *C.dispatcher_NothingOrProblem) C.dispatcher_TryStatus {
		return C.dispatcher_try_Dispatcher_set_priorities(&s.heap, &s.project, slice, result)
	})
}

// SetVolunteer adds a volunteer, or changes their experience. Their mistakes still count.
func (d *Dispatcher) SetVolunteer(id VolunteerID, experience Experience) error {
	level, ok := experiences[experience]
	if !ok {
		return ErrInvalidExperience
	}
	return d.call(func(s *C.State) C.dispatcher_TryStatus {
		return C.dispatcher_try_Dispatcher_set_volunteer(&s.heap, &s.project, C.int64_t(id), level)
	})
}

// Next returns the assignment that a volunteer holds, or else hands them the most urgent square
// that they may take. It returns nil if there's nothing for them just now.
func (d *Dispatcher) Next(id VolunteerID, now time.Time) (*Assignment, error) {
	return d.assign(now, func(s *C.State, moment C.dispatcher_Moment, result *C.dispatcher_AssignmentOrNoneOrProblem) C.dispatcher_TryStatus {
		return C.dispatcher_try_Dispatcher_next(&s.heap, &s.project, C.int64_t(id), moment, result)
	})
}

// Choose hands a volunteer the square that they chose, to trace or review, however far from urgent
// it is and even if they skipped it. If they hold it already, it returns that assignment with no
// more time. It returns nil if they hold another square, or may not take this one just now.
func (d *Dispatcher) Choose(id VolunteerID, square Tile, now time.Time) (*Assignment, error) {
	address := toAddress(square)
	return d.assign(now, func(s *C.State, moment C.dispatcher_Moment, result *C.dispatcher_AssignmentOrNoneOrProblem) C.dispatcher_TryStatus {
		return C.dispatcher_try_Dispatcher_choose(&s.heap, &s.project, C.int64_t(id), &address, moment, result)
	})
}

// Report ends an assignment, and returns the stage that its ground has reached. The outcome of a
// void assignment doesn't count. A rejection also sends back for review every finished square that
// has the same tracer and no approver.
func (d *Dispatcher) Report(ticket Ticket, outcome Outcome, now time.Time) (Stage, error) {
	converted, ok := outcomes[outcome]
	if !ok {
		return "", ErrWrongOutcome
	}
	var result C.dispatcher_StageOrProblem
	if err := d.callAt(now, func(s *C.State, moment C.dispatcher_Moment) C.dispatcher_TryStatus {
		return C.dispatcher_try_Dispatcher_report(&s.heap, &s.project, toTicket(ticket), converted, moment, &result)
	}); err != nil {
		return "", err
	}
	if result.kind == C.dispatcher_StageOrProblem_failed {
		return "", problem(&result.anon0)
	}
	return stages[*member[C.dispatcher_Stage](&result.anon0)], nil
}

// Renew gives an assignment a full lease from now, and returns when it's due.
func (d *Dispatcher) Renew(ticket Ticket, now time.Time) (time.Time, error) {
	var result C.dispatcher_MomentOrProblem
	if err := d.callAt(now, func(s *C.State, moment C.dispatcher_Moment) C.dispatcher_TryStatus {
		return C.dispatcher_try_Dispatcher_renew(&s.heap, &s.project, toTicket(ticket), moment, &result)
	}); err != nil {
		return time.Time{}, err
	}
	if result.kind == C.dispatcher_MomentOrProblem_failed {
		return time.Time{}, problem(&result.anon0)
	}
	return fromMoment(*member[C.dispatcher_Moment](&result.anon0)), nil
}

// Expire takes back every square whose time is up. Next and Choose do this too.
func (d *Dispatcher) Expire(now time.Time) error {
	return d.callAt(now, func(s *C.State, moment C.dispatcher_Moment) C.dispatcher_TryStatus {
		return C.dispatcher_try_Dispatcher_expire(&s.heap, &s.project, moment)
	})
}

// SetFeatures records how many roads and buildings the server counts in a square. If that splits
// it, this returns the quarters, to be counted in turn. A crowded square that's out, or already
// traced, is split when it next waits for tracing.
func (d *Dispatcher) SetFeatures(square Tile, count uint) ([]Tile, error) {
	address := toAddress(square)
	return d.listTiles(func(s *C.State, result *C.dispatcher_AddressListOrProblem) C.dispatcher_TryStatus {
		return C.dispatcher_try_Dispatcher_set_features(&s.heap, &s.project, &address, C.uint64_t(count), result)
	})
}

// LoseImagery says that a region's pictures are unusable. That sets aside every square that it
// overlaps, even a finished one.
func (d *Dispatcher) LoseImagery(region Tile) error {
	address := toAddress(region)
	return d.change(func(s *C.State, result *C.dispatcher_NothingOrProblem) C.dispatcher_TryStatus {
		return C.dispatcher_try_Dispatcher_lose_imagery(&s.heap, &s.project, &address, result)
	})
}

// RegainImagery says that a region has usable pictures. A square that was set aside is traced
// afresh once all the ground that it lost has been regained, in pieces of any size.
func (d *Dispatcher) RegainImagery(region Tile) error {
	address := toAddress(region)
	return d.change(func(s *C.State, result *C.dispatcher_NothingOrProblem) C.dispatcher_TryStatus {
		return C.dispatcher_try_Dispatcher_regain_imagery(&s.heap, &s.project, &address, result)
	})
}

// RecallRegion sends every finished square that a region overlaps back for review, approved or not.
// It returns those squares, most urgent first.
func (d *Dispatcher) RecallRegion(region Tile) ([]Tile, error) {
	address := toAddress(region)
	return d.listTiles(func(s *C.State, result *C.dispatcher_AddressListOrProblem) C.dispatcher_TryStatus {
		return C.dispatcher_try_Dispatcher_recall_region(&s.heap, &s.project, &address, result)
	})
}

// RecallWork sends back for review every finished square that a volunteer approved, or traced and
// nobody approved. They never again review the ground that they'd approved. It returns the squares,
// most urgent first.
func (d *Dispatcher) RecallWork(id VolunteerID) ([]Tile, error) {
	return d.listTiles(func(s *C.State, result *C.dispatcher_AddressListOrProblem) C.dispatcher_TryStatus {
		return C.dispatcher_try_Dispatcher_recall_work(&s.heap, &s.project, C.int64_t(id), result)
	})
}

// Squares lists the squares, most urgent first.
func (d *Dispatcher) Squares() (squares []Square, err error) {
	err = d.call(func(s *C.State) C.dispatcher_TryStatus {
		var list C.dispatcher_SquareViewList
		if status := C.dispatcher_try_Dispatcher_squares(&s.heap, &s.project, &list); status != C.dispatcher_RETURNED {
			return status
		}
		squares = convertAll(unsafe.Slice(list.data, list.size), fromSquareView)
		return C.dispatcher_try_drop_SquareViewList(&s.heap, &list)
	})
	return squares, err
}

// Progress says how much of the project area is finished, how much of that is approved, and how
// much lacks imagery.
func (d *Dispatcher) Progress() (Progress, error) {
	var result C.dispatcher_Progress
	err := d.call(func(s *C.State) C.dispatcher_TryStatus {
		return C.dispatcher_try_Dispatcher_progress(&s.heap, &s.project, &result)
	})
	return Progress{int64(result.total), int64(result.finished), int64(result.no_imagery), int64(result.approved)}, err
}

// ReviewPercent is the share of a volunteer's squares that now go for review.
func (d *Dispatcher) ReviewPercent(id VolunteerID) (int, error) {
	var result C.dispatcher_IntOrProblem
	if err := d.call(func(s *C.State) C.dispatcher_TryStatus {
		return C.dispatcher_try_Dispatcher_review_percent(&s.heap, &s.project, C.int64_t(id), &result)
	}); err != nil {
		return 0, err
	}
	if result.kind == C.dispatcher_IntOrProblem_failed {
		return 0, problem(&result.anon0)
	}
	return int(*member[C.int64_t](&result.anon0)), nil
}

// Save returns the whole project as bytes, for the server to keep and pass to Restore.
func (d *Dispatcher) Save() (saved []byte, err error) {
	err = d.call(func(s *C.State) C.dispatcher_TryStatus {
		var list C.dispatcher_U8List
		if status := C.dispatcher_try_Dispatcher_save(&s.heap, &s.project, &list); status != C.dispatcher_RETURNED {
			return status
		}
		saved = bytes.Clone(unsafe.Slice((*byte)(list.data), list.size))
		return C.dispatcher_try_drop_U8List(&s.heap, &list)
	})
	return saved, err
}

// open makes a Dispatcher with a heap of its own.
func open(build func(*C.State, *C.dispatcher_DispatcherOrProblem) C.dispatcher_TryStatus) (*Dispatcher, error) {
	d := &Dispatcher{state: (*C.State)(C.calloc(1, C.sizeof_State))}
	if d.state == nil {
		return nil, fmt.Errorf("%w: out of memory", ErrAborted)
	}
	var result C.dispatcher_DispatcherOrProblem
	if err := d.call(func(s *C.State) C.dispatcher_TryStatus { return build(s, &result) }); err != nil {
		return nil, err
	}
	if result.kind == C.dispatcher_DispatcherOrProblem_failed {
		d.Close()
		return nil, problem(&result.anon0)
	}
	d.state.project = *member[C.dispatcher_Dispatcher](&result.anon0)
	return d, nil
}

// call runs a call of the library. Even those that only read take turns, since they share a heap.
func (d *Dispatcher) call(run func(*C.State) C.dispatcher_TryStatus) error {
	d.mutex.Lock()
	defer d.mutex.Unlock()
	if d.state == nil {
		return ErrClosed
	}

	// The reason for an abort is kept by the thread.
	runtime.LockOSThread()
	defer runtime.UnlockOSThread()
	if run(d.state) != C.dispatcher_RETURNED {
		defer d.free()
		return fmt.Errorf("%w: %s", ErrAborted, C.GoString(C.dispatcher_stopped()))
	}
	return nil
}

// callAt runs a call that needs the time.
func (d *Dispatcher) callAt(now time.Time, run func(*C.State, C.dispatcher_Moment) C.dispatcher_TryStatus) error {
	moment, err := toMoment(now)
	if err != nil {
		return err
	}
	return d.call(func(s *C.State) C.dispatcher_TryStatus { return run(s, moment) })
}

// assign runs a call that returns an assignment or none, or is refused.
func (d *Dispatcher) assign(now time.Time, run func(*C.State, C.dispatcher_Moment, *C.dispatcher_AssignmentOrNoneOrProblem) C.dispatcher_TryStatus) (*Assignment, error) {
	var result C.dispatcher_AssignmentOrNoneOrProblem
	if err := d.callAt(now, func(s *C.State, moment C.dispatcher_Moment) C.dispatcher_TryStatus {
		return run(s, moment, &result)
	}); err != nil {
		return nil, err
	}
	if result.kind == C.dispatcher_AssignmentOrNoneOrProblem_failed {
		return nil, problem(&result.anon0)
	}
	return fromAssignment(*member[C.dispatcher_AssignmentOrNone](&result.anon0)), nil
}

// change runs a call that returns nothing, but may be refused.
func (d *Dispatcher) change(run func(*C.State, *C.dispatcher_NothingOrProblem) C.dispatcher_TryStatus) error {
	var result C.dispatcher_NothingOrProblem
	if err := d.call(func(s *C.State) C.dispatcher_TryStatus { return run(s, &result) }); err != nil {
		return err
	}
	if result.kind == C.dispatcher_NothingOrProblem_failed {
		return problem(&result.anon0)
	}
	return nil
}

// listTiles runs a call that returns tiles, or is refused.
func (d *Dispatcher) listTiles(run func(*C.State, *C.dispatcher_AddressListOrProblem) C.dispatcher_TryStatus) ([]Tile, error) {
	var result C.dispatcher_AddressListOrProblem
	var tiles []Tile
	if err := d.call(func(s *C.State) C.dispatcher_TryStatus {
		status := run(s, &result)
		if status != C.dispatcher_RETURNED || result.kind == C.dispatcher_AddressListOrProblem_failed {
			return status
		}
		list := member[C.dispatcher_AddressList](&result.anon0)
		tiles = convertAll(unsafe.Slice(list.data, list.size), fromAddress)
		return C.dispatcher_try_drop_AddressList(&s.heap, list)
	}); err != nil {
		return nil, err
	}
	if result.kind == C.dispatcher_AddressListOrProblem_failed {
		return nil, problem(&result.anon0)
	}
	return tiles, nil
}

// free releases the heap, which holds all of the project's memory.
func (d *Dispatcher) free() {
	if d.state != nil {
		C.dispatcher_free_heap(&d.state.heap)
		C.free(unsafe.Pointer(d.state))
		d.state = nil
	}
}
