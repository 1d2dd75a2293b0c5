package main

import (
	"fmt"
	"os"
	"strings"
	"testing"
	"unicode/utf16"
)

func mustRun(t *testing.T, input string, args ...string) string {
	t.Helper()
	output, err := run(args, strings.NewReader(input))
	if err != nil {
		t.Fatal(err)
	}
	return output
}

func sample(t *testing.T, name string) string {
	t.Helper()
	data, err := os.ReadFile("../../" + name)
	if err != nil {
		t.Fatal(err)
	}
	return string(data)
}

func TestReconstruct(t *testing.T) {
	want := `A: And God said let there be light and there was light
B: God said let there be a lamp and there was great light
C: And God said let there be a lamp [lac.]
`
	if got := mustRun(t, sample(t, "light.json"), "reconstruct"); got != want {
		t.Errorf("got %s", got)
	}
}

func TestLocate(t *testing.T) {
	got := mustRun(t, sample(t, "light.json"), "locate")
	if !strings.Contains(got, "line 3, bytes 32-51: and there was light\n") {
		t.Errorf("got %s", got)
	}
}

func TestEachBaseInTurn(t *testing.T) {
	edition := sample(t, "genesis.json")
	want := mustRun(t, edition, "reconstruct")
	for _, base := range []string{"ב", "ג", "ד", "א"} {
		edition = mustRun(t, edition, "rebase", base, "hebrew")
		if mustRun(t, edition, "reconstruct") != want || !strings.Contains(edition, "] ג לקונה") {
			t.Errorf("got %s", edition)
		}
	}
}

func TestHandsAreReadAndKept(t *testing.T) {
	want := `A: In the beginning God created the heaven and the earth
B: In the start God made the [lac.]
B2: In the start God formed the [lac.]
B3: In the start God formed the heaven [lac.]
C: In the beginning God created the heaven and the earth
`
	edition := sample(t, "corrector.json")
	for _, base := range []string{"B2", "B", "C", "B3", "A"} {
		edition = mustRun(t, edition, "rebase", base)
		if got := mustRun(t, edition, "reconstruct"); got != want {
			t.Errorf("got %s from %s", got, edition)
		}
	}
	if got := mustRun(t, sample(t, "light.json"), "rebase", "B"); strings.Contains(got, "corrects") {
		t.Errorf("got %s", got)
	}
}

func TestSiglaAreLeftOut(t *testing.T) {
	for args, want := range map[string]string{
		"rebase B without A":            `B C: God] C praem.: And|and there was great light] C lac.|`,
		"rebase A hebrew without B B":   `A C: light (1)] C: a lamp|and there was light] C לקונה|`,
		"rebase C without B A":          `C: and there was light] C lac.|`,
		"rebase A hebrew without C B C": `A: `,
	} {
		fresh, err := readEdition(strings.NewReader(mustRun(t, sample(t, "light.json"), strings.Fields(args)...)))
		got := strings.Join(fresh.Sigla, " ") + ": " + strings.ReplaceAll(fresh.Notes, "\n", "|")
		if err != nil || got != want {
			t.Errorf("%s gave %s, %v", args, got, err)
		}
	}
	if got := mustRun(t, sample(t, "corrector.json"), "rebase", "A", "without", "B2", "B3"); strings.Contains(got, "corrects") {
		t.Errorf("got %s", got)
	}
}

func TestOptionsCanBeSiglaToo(t *testing.T) {
	edition := `{"sigla": ["A", "hebrew", "without"], "base": "A"}`
	for args, want := range map[string]string{
		"rebase without":                       "A hebrew without",
		"rebase without without hebrew":        "A without",
		"rebase hebrew hebrew without without": "A hebrew",
	} {
		fresh, err := readEdition(strings.NewReader(mustRun(t, edition, strings.Fields(args)...)))
		if err != nil || strings.Join(fresh.Sigla, " ") != want {
			t.Errorf("%s gave %v, %v", args, fresh, err)
		}
	}
}

func TestWrongOptionsGetTheUsageLine(t *testing.T) {
	for _, args := range []string{
		"", "rebase B without", "rebase B hebrew without", "rebase B A", "rebase without A",
		"rebase B hebrew A", "rebase B hebrew hebrew", "reconstruct without A", "locate without A",
	} {
		if _, err := run(strings.Fields(args), nil); err != errUsage {
			t.Errorf("got %v for %q", err, args)
		}
	}
}

func TestNoHandMayBeDeclaredTwice(t *testing.T) {
	for corrects, isGood := range map[string]bool{
		`{"B2": "B", "B2": "A"}`:      false,
		`{"B2": "B", "\u00422": "A"}`: false,
		`{"B2": "B", "b2": "A"}`:      true,
		`null`:                        true,
	} {
		if _, err := readEdition(strings.NewReader(`{"corrects": ` + corrects + `}`)); (err == nil) != isGood {
			t.Errorf("got %v for %s", err, corrects)
		}
	}
}

func TestBadInputIsRefused(t *testing.T) {
	for _, rest := range []string{`"note": ""}`, "\"passage\": \"\xff\"}", `"notes": "x"}`, `"notes": ""} {}`} {
		input := `{"sigla": ["A"], "base": "A", ` + rest
		if _, err := run([]string{"reconstruct"}, strings.NewReader(input)); err == nil {
			t.Errorf("accepted %s", input)
		}
	}
	if _, err := run([]string{"rebase"}, nil); err != errUsage {
		t.Errorf("got %v", err)
	}
}

func TestInputIsNeverDroppedOrAltered(t *testing.T) {
	for _, rest := range []string{`"passage": "a", "notes": "a] B lac.", "notes": ""}`, `"passage": "a\ud800"}`} {
		input := `{"sigla": ["A", "B"], "base": "A", ` + rest
		if output, err := run([]string{"reconstruct"}, strings.NewReader(input)); err == nil {
			t.Errorf("accepted %s as %s", input, output)
		}
	}
}

func TestNoFieldMayBeGivenTwice(t *testing.T) {
	fields := map[string]string{"sigla": `["A"]`, "base": `"A"`, "passage": `"a"`, "notes": `""`}
	for name, value := range fields {
		escaped := fmt.Sprintf(`\u%04x%s`, name[0], name[1:])
		for _, again := range []string{name, strings.ToUpper(name), escaped} {
			input := fmt.Sprintf(`{"%s": %s, "sigla": ["A"], "base": "A", "passage": "a", "notes": ""}`, again, value)
			if _, err := readEdition(strings.NewReader(input)); err == nil {
				t.Errorf("accepted %s", input)
			}
		}
	}
}

func TestEachEscapeIsReadExactlyOrRefused(t *testing.T) {
	read := func(escapes string) (string, error) {
		edition, err := readEdition(strings.NewReader(`{"passage": "` + escapes + `"}`))
		return edition.Passage, err
	}
	for unit := range rune(0x10000) {
		got, err := read(fmt.Sprintf(`\u%04X`, unit))
		if utf16.IsSurrogate(unit) != (err != nil) || err == nil && got != string(unit) {
			t.Fatalf("read %04X as %q, %v", unit, got, err)
		}
	}
	if got, err := read(`\ud802\udd00 \\ud800`); err != nil || got != "\U00010900 \\ud800" {
		t.Errorf("got %q, %v", got, err)
	}
}
