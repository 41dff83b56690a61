package main

import (
	"strings"
	"testing"
)

func TestBallotsInLatin1DontCostJoseHisSeat(t *testing.T) {
	expectUnreadable(t, `{"candidates": ["José", "Ben"], "seats": 1, "tiebreak": ["José", "Ben"], "ballots": [`+
		"{\"ranks\": [[\"Jos\xe9\"]]}, {\"ranks\": [[\"Jos\xe9\"]]}, {\"ranks\": [[\"Ben\"]]}]}",
		"the text at byte 103 isn't UTF-8")
}

func expectUnreadable(t *testing.T, input, why string) {
	t.Helper()
	var got strings.Builder
	err := run(strings.NewReader(input), &got)
	if want := "can't read the election: " + why; err == nil || err.Error() != want || got.Len() > 0 {
		t.Fatalf("%q: got the error %v and a report of %d bytes, want %q", input, err, got.Len(), want)
	}
}
