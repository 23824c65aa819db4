// Package drift circulates invented library copies through loans, reservations and van runs.
// It only carries values to and from the Stet library, which has all the rules.
package drift

// #cgo LDFLAGS: ${SRCDIR}/lib/libdrift.a
// #include <stdlib.h>
// #include "lib/drift.h"
import "C"

import (
	"embed"
	"errors"
	"fmt"
	"runtime"
	"sync"
	"unsafe"
)

// Go only counts the files in lib as the package's own if they're embedded. That makes `go mod
// vendor` copy them, and Go's cache notice each new build. The linker leaves the unused copies out.
//
//go:embed lib
var _ embed.FS

// ErrClosed is returned after Close, or after an internal failure has ended the simulation.
var ErrClosed = errors.New("drift: the library is closed")

// A Library is one running simulation. Any goroutine may call it. Close it to free its memory.
type Library struct {
	mutex sync.Mutex
	// The heap holds all that the state owns. It's in C's memory, since Stet keeps pointers to it.
	heap  *C.drift_Heap
	state *C.drift_Library
}

// New starts on day 0, with each copy on the shelf at its home branch. The same arguments, followed
// by the same calls, always give the same results.
func New(city City, policy Policy, seed uint64) (*Library, error) {
	if policy.Routing > FloatSurplusToEmptiest {
		return nil, errors.New("drift: policy: Routing must be ReturnHome, Float, FloatSurplusHome or FloatSurplusToEmptiest")
	}
	var pins runtime.Pinner
	defer pins.Unpin()
	cCity, cPolicy := city.toC(&pins), policy.toC()

	l := &Library{heap: (*C.drift_Heap)(C.calloc(1, C.sizeof_drift_Heap))}
	if l.heap == nil {
		return nil, errors.New("drift: out of memory")
	}
	err := l.use(func() error {
		var result C.drift_LibraryOrCityProblem
		status := C.drift_try_Library_from_given(l.heap, &cCity, &cPolicy, C.uint64_t(seed), &result)
		if err := l.check(status); err != nil {
			return err
		}
		if result.kind != C.drift_LibraryOrCityProblem_ok {
			return l.describe(member[C.drift_CityProblem](&result.anon0))
		}
		l.state = member[C.drift_Library](&result.anon0)
		return nil
	})
	if err != nil {
		l.Close()
		return nil, err
	}
	return l, nil
}

// Close frees the simulation. It may be called more than once.
func (l *Library) Close() {
	l.mutex.Lock()
	defer l.mutex.Unlock()
	l.free()
}

// Simulate has the made-up borrowers act out this many days, and ends each as EndDay does.
func (l *Library) Simulate(days int) error {
	if days < 0 {
		return fmt.Errorf("drift: can't simulate %d days", days)
	}
	return l.use(func() (err error) {
		for day := 0; day < days && err == nil; day++ {
			err = l.check(C.drift_try_Library_simulate_day(l.heap, l.state))
		}
		return err
	})
}

// EndDay unloads yesterday's vans, expires uncollected copies, fills reservations, and packs
// tonight's vans. The made-up borrowers do nothing.
func (l *Library) EndDay() error {
	return l.use(func() error { return l.check(C.drift_try_Library_end_day(l.heap, l.state)) })
}

// Day returns today's number, which is how many days have ended.
func (l *Library) Day() (int, error) {
	var day C.int64_t
	err := l.use(func() error { return l.check(C.drift_try_Library_day(l.heap, l.state, &day)) })
	return int(day), err
}

// use runs calls with the library to itself. It stays on one thread, because the reason that a
// call stopped belongs to the thread.
func (l *Library) use(calls func() error) error {
	l.mutex.Lock()
	defer l.mutex.Unlock()
	if l.heap == nil {
		return ErrClosed
	}
	runtime.LockOSThread()
	defer runtime.UnlockOSThread()
	return calls()
}

// check closes the library if a call stopped, since that loses everything in the heap.
func (l *Library) check(status C.drift_TryStatus) error {
	if status == C.drift_RETURNED {
		return nil
	}
	defer l.free()
	return errors.New("drift: " + C.GoString(C.drift_stopped()))
}

func (l *Library) free() {
	if l.heap != nil {
		C.drift_free_heap(l.heap)
		C.free(unsafe.Pointer(l.heap))
		l.heap, l.state = nil, nil
	}
}

// The text is left in the heap, which New is about to free.
func (l *Library) describe(problem *C.drift_CityProblem) error {
	var text C.drift_Text
	if err := l.check(C.drift_try_describe_problem(l.heap, problem, &text)); err != nil {
		return err
	}
	return errors.New("drift: " + C.GoStringN(text.data, C.int(text.size)))
}

// member reads a C union, which cgo shows as an array of bytes.
func member[T, Union any](union *Union) *T { return (*T)(unsafe.Pointer(union)) }
