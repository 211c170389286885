package parking

// #cgo LDFLAGS: ${SRCDIR}/lib/libparking.a
// #include <stdlib.h>
// #include "lib/parking.h"
import "C"

import (
	"context"
	"embed"
	"fmt"
	"runtime"
	"sync/atomic"
	"unsafe"
)

// Go's build cache and `go mod vendor` only see the files in lib if they're embedded. The linker
// leaves the unused copies out.
//
//go:embed lib/libparking.a lib/*.h lib/*.c
var _ embed.FS

// newHeap returns memory for the library's values. The library keeps pointers to it, so it can't
// be Go's.
func newHeap() *C.parking_Heap {
	heap := (*C.parking_Heap)(C.malloc(C.sizeof_parking_Heap))
	*heap = C.parking_Heap{}
	return heap
}

func freeHeap(heap *C.parking_Heap) {
	C.parking_free_heap(heap)
	C.free(unsafe.Pointer(heap))
}

// attempt makes one call of the library, and returns an error if that panics or runs out of memory.
// None of the caller's code may run inside it, since the thread is locked.
func attempt(call func() C.parking_TryStatus) error {
	// The reason for a stop belongs to the thread.
	runtime.LockOSThread()
	defer runtime.UnlockOSThread()
	if call() != C.parking_RETURNED {
		return fmt.Errorf("parking: the library stopped: %s", C.GoString(C.parking_stopped()))
	}
	return nil
}

// attemptUntilDone attempts a search, and gives it a flag for parking_go_is_set to read. Another
// goroutine sets that once ctx is done, since a call into Go for each step would slow the search down.
func attemptUntilDone(ctx context.Context, search func(isDone unsafe.Pointer) C.parking_TryStatus) error {
	var flag int32
	stopWatching := context.AfterFunc(ctx, func() { atomic.StoreInt32(&flag, 1) })
	defer stopWatching()
	return attempt(func() C.parking_TryStatus { return search(unsafe.Pointer(&flag)) })
}

// payload returns what a case holds. cgo shows a C union as an array of bytes.
func payload[T, Union any](union *Union) *T {
	return (*T)(unsafe.Pointer(union))
}

// convertList copies one of the library's lists. It's given the address of the list's pointer, so
// as not to load that of an empty list, which needn't be valid.
func convertList[Raw, T any](data **Raw, size C.size_t, convert func(*Raw) T) []T {
	items := make([]T, size)
	for i := range items {
		items[i] = convert(&unsafe.Slice(*data, size)[i])
	}
	return items
}
