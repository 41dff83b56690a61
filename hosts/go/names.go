package main

import (
	"strconv"
	"strings"
	"unicode"

	"stet/election"
)

// shownNames are names that are ready to print, singly or as a list.
type shownNames []string

func (names shownNames) String() string {
	return strings.Join(names, ", ")
}

// at picks out the names at these positions.
func (names shownNames) at(positions []election.Int) shownNames {
	var picked shownNames
	for _, position := range positions {
		picked = append(picked, names[position])
	}
	return picked
}

func showNames(names []string) shownNames {
	var shown shownNames
	for _, name := range names {
		shown = append(shown, showName(name))
	}
	return shown
}

// showName makes a candidate's name ready to print.
func showName(name string) string {
	return isolate(quoteIfUnclear(name))
}

// showUnknownName always uses quotes, since a member could have written anything, or nothing.
func showUnknownName(name string) string {
	return isolate(strconv.Quote(name))
}

// quoteIfUnclear puts quotes around a name that could otherwise run into the text around it, or
// hide a character. strconv.Quote shows each such character by an escape.
func quoteIfUnclear(name string) string {
	if name != strings.TrimSpace(name) ||
		strings.ContainsAny(name, `,"`) || strings.ContainsFunc(name, isUnseen) {
		return strconv.Quote(name)
	}
	return name
}

// isUnseen is true of a control or format character, and of any separator but the ordinary space.
func isUnseen(char rune) bool {
	return char != ' ' && unicode.In(char, unicode.Cc, unicode.Cf, unicode.Z)
}

// isolate keeps right-to-left text from changing places with what's around it on a page. It puts
// such text between two unseen marks, which have it laid out by itself and then placed as a whole.
// The text mustn't have direction marks of its own, and a name that's been quoted has none.
func isolate(text string) string {
	const firstStrongIsolate, popDirectionalIsolate = "\u2068", "\u2069"
	if strings.ContainsFunc(text, isRightToLeft) {
		return firstStrongIsolate + text + popDirectionalIsolate
	}
	return text
}

// isRightToLeft is true of Unicode's bidirectional classes R, AL and AN, which Go has no table for.
// AN is the Arabic digits: one number runs left to right, but a list of them doesn't. This leaves
// out U+200F, which is only ever shown by its code.
func isRightToLeft(char rune) bool {
	return unicode.Is(rightToLeftBlocks, char) && !unicode.In(char, unicode.Mn, undirected)
}

// Unicode keeps these for right-to-left scripts, including any that it has yet to add.
var rightToLeftBlocks = &unicode.RangeTable{
	R16: []unicode.Range16{
		{Lo: 0x0590, Hi: 0x08ff, Stride: 1},
		{Lo: 0xfb1d, Hi: 0xfdcf, Stride: 1},
		{Lo: 0xfdf0, Hi: 0xfdff, Stride: 1},
		{Lo: 0xfe70, Hi: 0xfefe, Stride: 1},
	},
	R32: []unicode.Range32{
		{Lo: 0x10800, Hi: 0x10fff, Stride: 1},
		{Lo: 0x1e800, Hi: 0x1efff, Stride: 1},
	},
}

// The signs and digits in those blocks that take their direction from the text around them, as of
// Unicode 15.
var undirected = &unicode.RangeTable{
	R16: []unicode.Range16{
		{Lo: 0x0606, Hi: 0x0607, Stride: 1},
		{Lo: 0x0609, Hi: 0x060a, Stride: 1},
		{Lo: 0x060c, Hi: 0x060c, Stride: 1},
		{Lo: 0x060e, Hi: 0x060f, Stride: 1},
		{Lo: 0x066a, Hi: 0x066a, Stride: 1},
		{Lo: 0x06de, Hi: 0x06de, Stride: 1},
		{Lo: 0x06e9, Hi: 0x06e9, Stride: 1},
		{Lo: 0x06f0, Hi: 0x06f9, Stride: 1},
		{Lo: 0x07f6, Hi: 0x07f9, Stride: 1},
		{Lo: 0xfb29, Hi: 0xfb29, Stride: 1},
		{Lo: 0xfd3e, Hi: 0xfd4f, Stride: 1},
		{Lo: 0xfdcf, Hi: 0xfdcf, Stride: 1},
		{Lo: 0xfdfd, Hi: 0xfdff, Stride: 1},
	},
	R32: []unicode.Range32{
		{Lo: 0x1091f, Hi: 0x1091f, Stride: 1},
		{Lo: 0x10b39, Hi: 0x10b3f, Stride: 1},
		{Lo: 0x1eef0, Hi: 0x1eef1, Stride: 1},
	},
}
