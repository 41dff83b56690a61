// Report reads an election as JSON from standard input, counts it, and prints the record.
// It stands in for the co-op's voting service.
package main

import (
	"encoding/json"
	"errors"
	"fmt"
	"io"
	"os"

	"stet/election"
)

func main() {
	if err := run(os.Stdin, os.Stdout); err != nil {
		fmt.Fprintln(os.Stderr, "report:", err)
		os.Exit(1)
	}
}

func run(in io.Reader, out io.Writer) error {
	decoder := json.NewDecoder(in)
	// Otherwise a misspelled "ranks" would pass for a blank ballot.
	decoder.DisallowUnknownFields()

	var e election.Election
	if err := decoder.Decode(&e); err != nil {
		return fmt.Errorf("can't read the election: %w", err)
	}
	if _, err := decoder.Token(); err != io.EOF {
		return errors.New("can't read the election: there's more input after it")
	}

	record, err := election.Count(e)
	if err != nil {
		return err
	}
	_, err = io.WriteString(out, report(record))
	return err
}
