package main

import (
	"fmt"
	"strings"
	"testing"
)

func TestBallotsInLatin1DontCostJoseHisSeat(t *testing.T) {
	expectUnreadable(t, `{"candidates": ["José", "Ben"], "seats": 1, "tiebreak": ["José", "Ben"], "ballots": [`+
		"{\"ranks\": [[\"Jos\xe9\"]]}, {\"ranks\": [[\"Jos\xe9\"]]}, {\"ranks\": [[\"Ben\"]]}]}",
		"the text at byte 103 isn't UTF-8")
}

// Every pair of these pieces makes a name, which is tried in each place where a name can stand.
func TestANameIsReadExactlyOrRefused(t *testing.T) {
	const damaged = "damaged"
	pieces := []struct{ written, means string }{
		{"", ""}, {"a", "a"}, {"é", "é"}, {"𠮷", "𠮷"}, {`\u00e9`, "é"}, {`\ud842\uDFB7`, "𠮷"},
		// A member could write these in, so they mustn't stop the count.
		{"\ufffd", "\ufffd"}, {`\ufffd`, "\ufffd"}, {`\\`, `\`}, {"ud842", "ud842"},
		// Latin-1, a character that's cut short, an overlong one, and halves of a surrogate pair.
		{"\xe9", damaged}, {"\xf0\xa0", damaged}, {"\xc0\x80", damaged}, {"\xed\xa1\x82", damaged},
		{`\ud842-`, damaged}, {`\uDBFF\u0041`, damaged}, {`\udce9`, damaged}, {`\uDFB7`, damaged},
	}
	const layout = `{"candidates": ["N%s"], "seats": 1, "tiebreak": ["N%s"], "ballots": [{"ranks": [["N%s"]]}]}`

	for _, a := range pieces {
		for _, b := range pieces {
			name := a.written + b.written
			if a.means != damaged && b.means != damaged {
				var got strings.Builder
				err := run(strings.NewReader(fmt.Sprintf(layout, name, name, name)), &got)
				if want := "1.00000  N" + a.means + b.means + " (elected)"; err != nil || !strings.Contains(got.String(), want) {
					t.Fatalf("%q: got %v and:\n%s\nwant it to have %q", name, err, &got, want)
				}
				continue
			}

			for _, names := range [][]any{{name, "", ""}, {"", name, ""}, {"", "", name}} {
				input := fmt.Sprintf(layout, names...)
				at := strings.Index(input, name)
				if a.means != damaged {
					at += len(a.written)
				}
				expectUnreadable(t, input, fmt.Sprintf("the text at byte %d isn't UTF-8", at))
			}
		}
	}
}

func TestASecondListOfBallotsDoesntReplaceTheFirst(t *testing.T) {
	expectUnreadable(t, `{"candidates": ["Ana", "Ben"], "seats": 1, "tiebreak": ["Ana", "Ben"],
		"ballots": [{"ranks": [["Ana"]]}, {"ranks": [["Ana"]]}],
		"ballots": [{"ranks": [["Ben"]]}]}`,
		`the field "ballots" is given twice`)
}

func TestEachFieldIsReadOnceHoweverItIsSpelled(t *testing.T) {
	const input = `{"candidates": ["seats"], "seats": 1, "tiebreak": ["seats"], "terms": [12],
		"ballots": [{"ranks": null}, {"ranks": [["ranks", "ranks"], ["seats"]]}]}`
	var want strings.Builder
	if err := run(strings.NewReader(input), &want); err != nil {
		t.Fatal(err)
	}

	for _, field := range []string{"candidates", "seats", "tiebreak", "terms", "ballots", "ranks"} {
		// encoding/json ignores case, and even takes a long s for an s.
		for _, spelling := range []string{field, strings.ToUpper(field), strings.ReplaceAll(field, "s", "ſ")} {
			var got strings.Builder
			once := strings.ReplaceAll(input, field+`":`, spelling+`":`)
			if err := run(strings.NewReader(once), &got); err != nil || got.String() != want.String() {
				t.Errorf("%s: got %v and:\n%s\nwant:\n%s", once, err, &got, &want)
			}

			end := "}"
			if field == "ranks" {
				end = "}]}"
			}
			// %+q writes the long s as an escape.
			twice := fmt.Sprintf("%s, %+q: null%s", strings.TrimSuffix(input, end), spelling, end)
			expectUnreadable(t, twice, fmt.Sprintf("the field %q is given twice", spelling))
		}
	}
}

func expectUnreadable(t *testing.T, input, why string) {
	t.Helper()
	var got strings.Builder
	err := run(strings.NewReader(input), &got)
	if want := "can't read the election: " + why; err == nil || err.Error() != want || got.Len() > 0 {
		t.Fatalf("%q: got the error %v and a report of %d bytes, want %q", input, err, got.Len(), want)
	}
}
