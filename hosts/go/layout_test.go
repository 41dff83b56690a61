package main

import (
	"slices"
	"strings"
	"unicode"
	"unicode/utf8"
)

// onAPage gives each line's characters from left to right, as a left-to-right page shows them. It's
// a small model of Unicode's rules (UAX 9), for letters, digits and isolates that aren't nested. It
// takes anything else as neutral, and doesn't pair or mirror brackets.
func onAPage(text string) string {
	lines := strings.Split(text, "\n")
	for i, line := range lines {
		lines[i] = layOut(line, leftToRight)
	}
	return strings.Join(lines, "\n")
}

// byItself lays text out in the direction of its first letter.
func byItself(text string) string {
	for _, char := range text {
		if unicode.IsLetter(char) {
			return layOut(text, directionOf(char))
		}
	}
	return layOut(text, leftToRight)
}

type direction int

const (
	neutral direction = iota
	leftToRight
	rightToLeft
)

func directionOf(char rune) direction {
	switch {
	case !unicode.IsLetter(char):
		return neutral
	case unicode.In(char, unicode.Hebrew, unicode.Arabic, unicode.Syriac, unicode.Thaana, unicode.Nko,
		unicode.Samaritan, unicode.Mandaic, unicode.Phoenician, unicode.Old_Hungarian, unicode.Hanifi_Rohingya,
		unicode.Mende_Kikakui, unicode.Adlam):
		return rightToLeft
	}
	return leftToRight
}

// A piece is a character, a number or an isolate, which moves as a whole.
type piece struct {
	text string
	direction
}

func layOut(line string, base direction) string {
	pieces := piecesOf(line, base)

	// Only a stretch that begins and ends against the line's direction is turned round.
	var runs []string
	for len(pieces) > 0 {
		size := 1
		if first := pieces[0].direction; first != neutral && first != base {
			for at := 1; at < len(pieces) && pieces[at].direction != base; at++ {
				if pieces[at].direction == first {
					size = at + 1
				}
			}
		}
		var run []string
		for _, next := range pieces[:size] {
			run = append(run, next.text)
		}
		if base == leftToRight {
			slices.Reverse(run)
		}
		runs, pieces = append(runs, strings.Join(run, "")), pieces[size:]
	}
	if base == rightToLeft {
		slices.Reverse(runs)
	}
	return strings.Join(runs, "")
}

func piecesOf(line string, base direction) (pieces []piece) {
	lastLetter := base
	for line != "" {
		if rest, isIsolate := strings.CutPrefix(line, "\u2068"); isIsolate {
			inside, after, _ := strings.Cut(rest, "\u2069")
			pieces, line = append(pieces, piece{byItself(inside), neutral}), after
			continue
		}

		char, _ := utf8.DecodeRuneInString(line)
		next := piece{string(char), directionOf(char)}
		if unicode.IsDigit(char) {
			// A number goes with the letter before it, unless its digits are Arabic.
			next = piece{strings.TrimSuffix(line, strings.TrimLeftFunc(line, unicode.IsDigit)), lastLetter}
			if '\u0660' <= char && char <= '\u0669' {
				next.direction = rightToLeft
			}
		} else if next.direction != neutral {
			lastLetter = next.direction
		}
		pieces, line = append(pieces, next), line[len(next.text):]
	}
	return pieces
}
