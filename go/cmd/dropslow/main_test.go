package main

import (
	"errors"
	"strings"
	"testing"

	shelf "yogurtshelf"
)

// README.md quotes these lines.
const conclusion = `
Without rhubarb, 126 sales move to its neighbors and 19 are lost.
Without fig, 172 sales move to its neighbors and 98 are lost.
Without oat, 0 sales move to its neighbors and 437 are lost.
The margin changes by -194.32.
`

func TestTheThreeSlowestAreDroppedByDefault(t *testing.T) {
	var out strings.Builder
	if err := run(&out, nil); err != nil {
		t.Fatal(err)
	}
	if !strings.HasSuffix(out.String(), conclusion) {
		t.Errorf("got:\n%s", out.String())
	}
}

func TestAnUnknownYogurtPrintsNoTable(t *testing.T) {
	var out strings.Builder
	if err := run(&out, []string{"kiwi"}); !errors.Is(err, shelf.ErrUnknownProduct) || out.Len() > 0 {
		t.Errorf("got %v, and %q", err, out.String())
	}
}
