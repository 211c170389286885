package parking

// #include <stdlib.h>
// #include "lib/parking.h"
import "C"

import (
	"context"
	"runtime"
	"sync"
	"unsafe"
)

// A memory holds a value of the library's until that's closed or collected. It's only ever held
// by a pointer, so that all the copies of a Report or a Comparison share it. Nil counts as closed.
type memory struct {
	lock    sync.RWMutex
	heap    *C.parking_Heap // nil once it's freed
	cleanup runtime.Cleanup
}

// build has fill make a report or a comparison in a new heap, and returns the memory that owns that.
// The heap is freed instead if fill fails or ends its goroutine, or if ctx is done when it returns.
func build(ctx context.Context, fill func(*C.parking_Heap) error) (m *memory, _ error) {
	heap := newHeap()
	defer func() {
		if m == nil {
			freeHeap(heap)
		}
	}()
	if err := fill(heap); err != nil {
		return nil, err
	}

	// A short search can finish before attemptUntilDone has set its flag.
	if err := ctx.Err(); err != nil {
		return nil, err
	}
	m = &memory{heap: heap}
	m.cleanup = runtime.AddCleanup(m, freeHeap, heap)
	return m, nil
}

// free waits for any readers. It returns true just once, and no reader begins after that.
func (m *memory) free() (wasOpen bool) {
	if m == nil {
		return false
	}
	m.lock.Lock()
	defer m.lock.Unlock()
	if m.heap == nil {
		return false
	}
	m.cleanup.Stop()
	freeHeap(m.heap)
	m.heap = nil
	return true
}

// whileOpen calls read, and keeps all of these from being freed until that returns.
func whileOpen[T any](all []*memory, read func() (T, error)) (nothing T, _ error) {
	if len(all) == 0 {
		return read()
	}
	// Only free takes the whole lock, so there's nothing to wait for but ErrClosed. To wait while
	// holding another lock, or this one again, could deadlock, and no cancel could end it.
	if all[0] == nil || !all[0].lock.TryRLock() {
		return nothing, ErrClosed
	}
	defer all[0].lock.RUnlock()
	if all[0].heap == nil {
		return nothing, ErrClosed
	}
	return whileOpen(all[1:], read)
}

// query makes a call that reads these memories, and has convert copy its result into Go's memory.
// Each call has its own heap, so calls don't wait for each other.
func query[Raw, T any](
	needs []*memory,
	call func(*C.parking_Heap, *Raw) C.parking_TryStatus,
	convert func(*Raw) (T, error),
) (T, error) {
	return whileOpen(needs, func() (nothing T, _ error) {
		heap := newHeap()
		defer freeHeap(heap)
		// The result stays in C's memory, since its unused pointers could mislead Go's collector.
		var raw *Raw
		raw = (*Raw)(C.malloc(C.size_t(unsafe.Sizeof(*raw))))
		defer C.free(unsafe.Pointer(raw))
		if err := attempt(func() C.parking_TryStatus { return call(heap, raw) }); err != nil {
			return nothing, err
		}
		return convert(raw)
	})
}
