// Report reads an election as JSON from standard input, counts it, and prints the record.
// It stands in for the co-op's voting service.
package main

import (
	"fmt"
	"io"
	"os"

	"stet/election"
)

func main() {
	if err := run(os.Stdin, os.Stdout); err != nil {
		fmt.Fprintln(os.Stderr, "report:", err)
		os.Exit(1)
	}
}

func run(in io.Reader, out io.Writer) error {
	e, err := readElection(in)
	if err != nil {
		return fmt.Errorf("can't read the election: %w", err)
	}

	record, err := election.Count(e)
	if err != nil {
		return err
	}
	_, err = io.WriteString(out, report(record))
	return err
}
