package dispatcher

import (
	"errors"
	"time"
)

// Tile is a square of the world, numbered as on web maps. Zoom is 0 to 30, and X and Y are 0 to
// 2^Zoom - 1, growing eastward and southward.
type Tile struct{ Zoom, X, Y int }

// VolunteerID is the id of one of the server's accounts.
type VolunteerID int64

// Settings are fixed when a project starts.
type Settings struct {
	LeaseTime   time.Duration // How long a volunteer keeps a square, unless they renew it.
	MaxFeatures int           // A square with more roads and buildings than this is crowded.
	MaxZoom     int           // Squares at this zoom or deeper aren't split.
}

// DefaultSettings gives two hours for up to 200 features, in squares down to about 38 m wide.
func DefaultSettings() Settings {
	return Settings{LeaseTime: 2 * time.Hour, MaxFeatures: 200, MaxZoom: 20}
}

// PriorityArea is an urgent place, of any size. Urgency is 1 or more, and coverage spreads twice as
// fast from a place that's twice as urgent.
type PriorityArea struct {
	Tile    Tile
	Urgency int
}

// Experience decides how much of a volunteer's work is reviewed, and whether they may review.
type Experience string

const (
	Newcomer    Experience = "newcomer"
	Experienced Experience = "experienced"
)

// Task is what a volunteer is asked to do with a square.
type Task string

const (
	Trace  Task = "trace"
	Review Task = "review"
)

// Ticket names one assignment, so that a late or repeated report can't be taken for a later one's.
// It's no secret, so take Volunteer from the signed-in account and not from the request.
type Ticket struct {
	Volunteer VolunteerID
	Tile      Tile
	Serial    int64
}

// Assignment is a square that a volunteer holds until Due.
type Assignment struct {
	Ticket
	Task Task
	Due  time.Time
	// The imagery was lost while the square was out, so the volunteer should stop and give it back.
	IsVoid bool
}

// Outcome is how an assignment ended.
type Outcome string

const (
	Traced     Outcome = "traced"      // From a tracer.
	Crowded    Outcome = "crowded"     // From a tracer. It splits the square.
	Approved   Outcome = "approved"    // From a reviewer.
	Rejected   Outcome = "rejected"    // From a reviewer, who is kept off the repair. It counts as the tracer's mistake.
	BadImagery Outcome = "bad_imagery" // From either. It sets the square aside.
	Skipped    Outcome = "skipped"     // From either. It gives the square back.
)

// Stage is how far a square has come.
type Stage string

const (
	ToTrace   Stage = "to_trace"
	Tracing   Stage = "tracing"
	ToReview  Stage = "to_review"
	Reviewing Stage = "reviewing"
	Finished  Stage = "finished"
	NoImagery Stage = "no_imagery"
)

// Square is one of a project's squares. Assignment is nil unless it's out.
type Square struct {
	Tile       Tile
	Stage      Stage
	Assignment *Assignment
	Tracer     *VolunteerID // Who last reported it traced, not counting void reports, or nil.
	Approver   *VolunteerID // Whose approval finished it, for as long as it stays finished, or nil.
}

// Progress has areas of the map, in tiles of zoom 30, so that a split changes none of them.
// Approved is the part of Finished that has an approver.
type Progress struct{ Total, Finished, NoImagery, Approved int64 }

// A call that returns one of these has changed nothing.
var (
	ErrInvalidTile       = errors.New("dispatcher: no tile has those numbers")
	ErrEmptyArea         = errors.New("dispatcher: the project area has no tiles")
	ErrOverlappingArea   = errors.New("dispatcher: one tile of the project area lies inside another")
	ErrInvalidSettings   = errors.New("dispatcher: LeaseTime and MaxFeatures must be positive, and MaxZoom 0 to 30")
	ErrInvalidUrgency    = errors.New("dispatcher: urgency must be 1 or more")
	ErrInvalidExperience = errors.New("dispatcher: no such level of experience")
	ErrInvalidTime       = errors.New("dispatcher: the time isn't within 18,000 years of 1970")
	ErrUnknownVolunteer  = errors.New("dispatcher: no such volunteer")
	ErrUnknownSquare     = errors.New("dispatcher: the tile isn't one of the project's squares")
	ErrNotHeld           = errors.New("dispatcher: the assignment ran out, was already reported, or was never given")
	ErrWrongOutcome      = errors.New("dispatcher: the outcome doesn't fit the task")
	ErrTooSmallToSplit   = errors.New("dispatcher: the square is too small to split, by MaxZoom")
	ErrImageryLost       = errors.New("dispatcher: the assignment is void, since its imagery was lost")
	ErrDamagedSave       = errors.New("dispatcher: the saved project is damaged")
	ErrClosed            = errors.New("dispatcher: closed")
)

// ErrAborted means that the library ran out of memory or met a bug of its own. The Dispatcher is
// then closed, and has to be restored from a save.
var ErrAborted = errors.New("dispatcher: aborted")
