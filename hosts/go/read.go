package main

import (
	"bytes"
	"encoding/json"
	"errors"
	"fmt"
	"io"
	"regexp"
	"slices"
	"strings"
	"unicode/utf8"

	"stet/election"
)

// readElection reads one election as JSON. It refuses input that encoding/json would quietly alter.
func readElection(in io.Reader) (election.Election, error) {
	var e election.Election
	data, err := io.ReadAll(in)
	if err != nil {
		return e, err
	}
	if err := checkText(data); err != nil {
		return e, err
	}

	decoder := json.NewDecoder(bytes.NewReader(data))
	// Otherwise a misspelled "ranks" would pass for a blank ballot.
	decoder.DisallowUnknownFields()
	if err := decoder.Decode(&e); err != nil {
		return e, err
	}
	if _, err := decoder.Token(); err != io.EOF {
		return e, errors.New("there's more input after it")
	}
	return e, checkFields(json.NewDecoder(bytes.NewReader(data)))
}

// checkFields reads one value, and refuses it if any object in it has a field twice. encoding/json
// would let the second overwrite the first, even if their case differs.
func checkFields(decoder *json.Decoder) error {
	opener, err := decoder.Token()
	if opener != json.Delim('{') && opener != json.Delim('[') {
		return err
	}

	var seen []string
	for decoder.More() {
		if opener == json.Delim('{') {
			key, err := decoder.Token()
			if err != nil {
				return err
			}
			field := key.(string)
			if slices.ContainsFunc(seen, func(other string) bool { return strings.EqualFold(other, field) }) {
				return fmt.Errorf("the field %q is given twice", field)
			}
			seen = append(seen, field)
		}
		if err := checkFields(decoder); err != nil {
			return err
		}
	}
	_, err = decoder.Token() // This is the closing bracket.
	return err
}

// JSON may write a character as a pair of escapes, and neither half means anything alone.
var (
	surrogatePair = regexp.MustCompile(`(?i)^\\ud[89ab]..\\ud[c-f]..`)
	surrogateHalf = regexp.MustCompile(`(?i)^\\ud[89a-f]`)
)

// checkText refuses damaged text. encoding/json would turn the damage into U+FFFD before the library
// could refuse it, and the name would then be crossed out as unknown.
func checkText(data []byte) error {
	for rest := data; len(rest) > 0; {
		char, size := utf8.DecodeRune(rest)
		switch {
		case bytes.HasPrefix(rest, []byte(`\\`)):
			size = len(`\\`)
		case char == '\\' && surrogatePair.Match(rest):
			size = len(`\ud800\udc00`)
		case char == '\\' && surrogateHalf.Match(rest), char == utf8.RuneError && size == 1:
			return fmt.Errorf("the text at byte %d isn't UTF-8", len(data)-len(rest))
		}
		rest = rest[size:]
	}
	return nil
}
