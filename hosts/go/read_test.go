package main

import (
	"fmt"
	"strings"
	"testing"
)

func expectRefusal(t *testing.T, input, want string) {
	t.Helper()
	var got strings.Builder
	if err := run(strings.NewReader(input), &got); err == nil || err.Error() != want || got.Len() > 0 {
		t.Fatalf("%q: got the error %v and a report of %d bytes, want %q", input, err, got.Len(), want)
	}
}

func expectUnreadable(t *testing.T, input, why string) {
	t.Helper()
	expectRefusal(t, input, "can't read the election: "+why)
}

func TestBadInputPrintsNoReport(t *testing.T) {
	for _, c := range []struct{ input, want string }{
		{`{"seats": 1, "ballots": [{"rank": []}]}`, `can't read the election: json: unknown field "rank"`},
		{`{"seats": 1} {"seats": 2}`, `can't read the election: there's more input after it`},
		{`{"seats": 1, "candidates": ["A"]}`, `the tiebreak order leaves out "A"`},
		{`{"seats": 2, "terms": [12, null]}`, `the term at position 1, counting from 0, is under 1 month`},
	} {
		expectRefusal(t, c.input, c.want)
	}
}

func TestAMissingFieldIsEmpty(t *testing.T) {
	if got, want := mustReport(t, `{"seats": 2}`), reportOf(t, electionOf(nil, 2)); got != want {
		t.Errorf("got:\n%s\nwant:\n%s", got, want)
	}
}

func TestBallotsInLatin1DontCostJoseHisSeat(t *testing.T) {
	expectUnreadable(t, `{"candidates": ["José", "Ben"], "seats": 1, "tiebreak": ["José", "Ben"], "ballots": [`+
		"{\"ranks\": [[\"Jos\xe9\"]]}, {\"ranks\": [[\"Jos\xe9\"]]}, {\"ranks\": [[\"Ben\"]]}]}",
		"the text at byte 103 isn't UTF-8")
}

// Every pair of these pieces makes a name, which is tried in each place where a name can stand.
func TestANameIsReadExactlyOrRefused(t *testing.T) {
	const damaged = "damaged"
	pieces := []struct{ written, means string }{
		{"", ""}, {"a", "a"}, {"é", "é"}, {"𠮷", "𠮷"}, {`\u00e9`, "é"}, {`\ud842\uDFB7`, "𠮷"},
		// A member could write these in, so they mustn't stop the count.
		{"\ufffd", "\ufffd"}, {`\ufffd`, "\ufffd"}, {`\\`, `\`}, {"ud842", "ud842"},
		// Latin-1, a character that's cut short, an overlong one, and halves of a surrogate pair.
		{"\xe9", damaged}, {"\xf0\xa0", damaged}, {"\xc0\x80", damaged}, {"\xed\xa1\x82", damaged},
		{`\ud842-`, damaged}, {`\uDBFF\u0041`, damaged}, {`\udce9`, damaged}, {`\uDFB7`, damaged},
	}
	const layout = `{"candidates": ["N%s"], "seats": 1, "tiebreak": ["N%s"], "ballots": [{"ranks": [["N%s"]]}]}`

	for _, a := range pieces {
		for _, b := range pieces {
			name := a.written + b.written
			if a.means != damaged && b.means != damaged {
				got := mustReport(t, fmt.Sprintf(layout, name, name, name))
				expectLines(t, got, "       1.00000  N"+a.means+b.means+" (elected)")
				continue
			}

			for _, names := range [][]any{{name, "", ""}, {"", name, ""}, {"", "", name}} {
				input := fmt.Sprintf(layout, names...)
				at := strings.Index(input, name)
				if a.means != damaged {
					at += len(a.written)
				}
				expectUnreadable(t, input, fmt.Sprintf("the text at byte %d isn't UTF-8", at))
			}
		}
	}
}

func TestASecondListOfBallotsDoesntReplaceTheFirst(t *testing.T) {
	expectUnreadable(t, `{"candidates": ["Ana", "Ben"], "seats": 1, "tiebreak": ["Ana", "Ben"],
		"ballots": [{"ranks": [["Ana"]]}, {"ranks": [["Ana"]]}],
		"ballots": [{"ranks": [["Ben"]]}]}`,
		`the field "ballots" is given twice`)
}

func TestEachFieldIsReadOnceHoweverItIsSpelled(t *testing.T) {
	const input = `{"candidates": ["seats"], "seats": 1, "tiebreak": ["seats"], "terms": [12],
		"ballots": [{"ranks": null}, {"ranks": [["ranks", "ranks"], ["seats"]]}]}`
	want := mustReport(t, input)

	for _, field := range []string{"candidates", "seats", "tiebreak", "terms", "ballots", "ranks"} {
		// encoding/json ignores case, and even takes a long s for an s.
		for _, spelling := range []string{field, strings.ToUpper(field), strings.ReplaceAll(field, "s", "ſ")} {
			once := strings.ReplaceAll(input, field+`":`, spelling+`":`)
			if got := mustReport(t, once); got != want {
				t.Errorf("%s: got:\n%s\nwant:\n%s", once, got, want)
			}

			end := "}"
			if field == "ranks" {
				end = "}]}"
			}
			// %+q writes the long s as an escape.
			twice := fmt.Sprintf("%s, %+q: null%s", strings.TrimSuffix(input, end), spelling, end)
			expectUnreadable(t, twice, fmt.Sprintf("the field %q is given twice", spelling))
		}
	}
}
