// Variants is a small caller of the apparatus package. It reads an edition as JSON.
package main

import (
	"bytes"
	"encoding/json"
	"errors"
	"fmt"
	"io"
	"os"
	"regexp"
	"slices"
	"strings"
	"unicode/utf8"

	"variantnotes/apparatus"
)

var errUsage = errors.New("usage: variants (reconstruct | locate | rebase SIGLUM [hebrew] [without SIGLUM...]) < edition.json")

func main() {
	output, err := run(os.Args[1:], os.Stdin)
	if err == nil {
		_, err = fmt.Print(output)
	}
	if err != nil {
		fmt.Fprintln(os.Stderr, err)
		os.Exit(1)
	}
}

type command func(apparatus.Edition) (string, error)

func run(args []string, input io.Reader) (string, error) {
	var chosen command
	switch {
	case len(args) == 1 && args[0] == "reconstruct":
		chosen = reconstruct
	case len(args) == 1 && args[0] == "locate":
		chosen = locate
	case len(args) >= 2 && args[0] == "rebase":
		chosen = parseRebase(args[1], args[2:])
	}
	if chosen == nil {
		return "", errUsage
	}
	edition, err := readEdition(input)
	if err != nil {
		return "", err
	}
	return chosen(edition)
}

// readEdition is strict, since by default Go would alter a word that isn't UTF-8, and a misspelled
// or repeated "notes" would have every copy agree.
func readEdition(input io.Reader) (edition apparatus.Edition, err error) {
	data, err := io.ReadAll(input)
	if err != nil {
		return edition, err
	}
	if !utf8.Valid(data) || !json.Valid(data) || hasLoneSurrogate(data) {
		return edition, errors.New("the edition has to be one JSON object, in UTF-8")
	}
	decoder := json.NewDecoder(bytes.NewReader(data))
	decoder.DisallowUnknownFields()
	if err = decoder.Decode(&edition); err != nil {
		return edition, err
	}
	return edition, checkNamesDiffer(data, strings.EqualFold) // Decoding ignores the case of a field.
}

// escape matches a surrogate pair, half of one, which it captures, or the start of any other escape.
var escape = regexp.MustCompile(`(?i)\\ud[89ab]..\\ud[c-f]..|(\\ud[89a-f]..)|\\.`)

func hasLoneSurrogate(data []byte) bool {
	return slices.ContainsFunc(escape.FindAllSubmatch(data, -1), func(match [][]byte) bool { return match[1] != nil })
}

// checkNamesDiffer refuses an object that has the same name twice. It also checks the objects inside
// it, whose names are sigla, and so are compared exactly.
func checkNamesDiffer(object []byte, same func(a, b string) bool) error {
	decoder := json.NewDecoder(bytes.NewReader(object))
	if _, err := decoder.Token(); err != nil {
		return err
	}
	var names []string
	for decoder.More() {
		token, err := decoder.Token()
		if err != nil {
			return err
		}
		name := token.(string)
		if slices.ContainsFunc(names, func(other string) bool { return same(name, other) }) {
			return fmt.Errorf("the edition has %q twice", name)
		}
		names = append(names, name)
		var value json.RawMessage
		if err := decoder.Decode(&value); err != nil {
			return err
		}
		if value[0] == '{' {
			if err := checkNamesDiffer(value, func(a, b string) bool { return a == b }); err != nil {
				return err
			}
		}
	}
	return nil
}

func reconstruct(edition apparatus.Edition) (string, error) {
	wordings, err := apparatus.Reconstruct(edition)
	if err != nil {
		return "", err
	}
	var output strings.Builder
	for _, wording := range wordings {
		output.WriteString(wording.Siglum + ":")
		for _, token := range wording.Tokens {
			output.WriteString(" " + show(token))
		}
		output.WriteString("\n")
	}
	return strings.ReplaceAll(output.String(), "־ ", "־"), nil // No space follows a maqaf.
}

func show(token apparatus.Token) string {
	switch token.Kind {
	case apparatus.Damaged:
		return "[dam.]"
	case apparatus.Missing:
		return "[lac.]"
	default:
		return token.Text
	}
}

func locate(edition apparatus.Edition) (string, error) {
	anchors, err := apparatus.Locate(edition)
	if err != nil {
		return "", err
	}
	var output strings.Builder
	for _, anchor := range anchors {
		fmt.Fprintf(&output, "line %d, bytes %d-%d: %s\n",
			anchor.Line, anchor.Start, anchor.End, edition.Passage[anchor.Start:anchor.End])
	}
	return output.String(), nil
}

// parseRebase returns nil if the options are wrong. It goes by their position, since "hebrew" and
// "without" can be sigla too.
func parseRebase(base string, options []string) command {
	language := apparatus.Latin
	if len(options) > 0 && options[0] == "hebrew" {
		language, options = apparatus.Hebrew, options[1:]
	}
	switch {
	case len(options) == 0:
		return rebaseOn(base, language, nil)
	case len(options) > 1 && options[0] == "without":
		return rebaseOn(base, language, options[1:])
	default:
		return nil
	}
}

func rebaseOn(base string, language apparatus.Language, without []string) command {
	return func(edition apparatus.Edition) (string, error) {
		fresh, err := apparatus.RebaseWithout(edition, base, language, without)
		if err != nil {
			return "", err
		}
		data, err := json.MarshalIndent(fresh, "", "  ")
		return string(data) + "\n", err
	}
}
