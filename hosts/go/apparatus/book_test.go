package apparatus

import (
	"flag"
	"fmt"
	"math/rand"
	"slices"
	"strings"
	"testing"
	"time"
)

var bookWords = flag.Int("words", 20_000, "the length of the generated book")

// book makes an edition of 20 copies with a note on every fifth word, and works out their wordings
// as it goes. As in real text, a few words are very common.
func book(size int) (Edition, []Wording) {
	random := rand.New(rand.NewSource(1))
	vocabulary := rand.NewZipf(random, 1.1, 3, 10_000)
	edition := Edition{Base: "M0"}
	wordings := make([]Wording, 20)
	for i := range wordings {
		edition.Sigla = append(edition.Sigla, fmt.Sprint("M", i))
	}

	var passage, notes strings.Builder
	seen := map[string]int{}
	for at := range size {
		word := fmt.Sprint("מלה", vocabulary.Uint64())
		seen[word]++
		passage.WriteString(word + " ")

		kept, other := Token{Word, word}, Token{Word, "אחר"}
		variants := []string{" om.", ": אחר", " add.: אחר", " praem.: אחר", " lac.", " dam."}
		readings := [][]Token{{}, {other}, {kept, other}, {other, kept}, {{Kind: Missing}}, {{Kind: Damaged}}}
		scribe, choice := 1+random.Intn(len(wordings)-1), random.Intn(len(variants))
		for i := range wordings {
			reading := []Token{kept}
			if at%5 == 0 && i == scribe {
				fmt.Fprintf(&notes, "%s (%d)] M%d%s\n", word, seen[word], i, variants[choice])
				reading = readings[choice]
			}
			wordings[i].Tokens = append(wordings[i].Tokens, reading...)
		}
	}
	edition.Passage, edition.Notes = passage.String(), notes.String()
	return edition, wordings
}

func TestWholeBook(t *testing.T) {
	edition, want := book(*bookWords)
	start := time.Now()
	fresh, err := Rebase(edition, "M7", Hebrew)
	if err != nil {
		t.Fatal(err)
	}
	t.Log("rebase took", time.Since(start))

	for _, each := range []Edition{edition, fresh} {
		got, err := Reconstruct(each)
		if !slices.EqualFunc(got, want, func(a, b Wording) bool { return slices.Equal(a.Tokens, b.Tokens) }) {
			t.Errorf("wrong wordings with base %s; error: %v", each.Base, err)
		}
	}
}

// Each odd copy from M3 on becomes a hand of the one before it. A word has a note for one copy at most, so a
// hand's variants never meet those that it takes over.
func TestWholeBookWithHands(t *testing.T) {
	edition, _ := book(*bookWords)
	edition.Corrects = map[string]string{}
	for i := 3; i < len(edition.Sigla); i += 2 {
		edition.Corrects[edition.Sigla[i]] = edition.Sigla[i-1]
	}
	want, err := Reconstruct(edition)
	if err != nil {
		t.Fatal(err)
	}
	start := time.Now()
	fresh, err := Rebase(edition, "M7", Hebrew)
	if err != nil {
		t.Fatal(err)
	}
	t.Log("rebase took", time.Since(start))

	got, err := Reconstruct(fresh)
	if !slices.EqualFunc(got, want, func(a, b Wording) bool { return slices.Equal(a.Tokens, b.Tokens) }) {
		t.Errorf("wrong wordings; error: %v", err)
	}
	// A hand is named for its own variants, and not for the base's or for those that it takes over.
	for _, hand := range []string{"M3", "M19"} {
		if given, kept := strings.Count(edition.Notes, " "+hand), strings.Count(fresh.Notes, " "+hand); kept != given {
			t.Errorf("%s was named %d times, and now %d", hand, given, kept)
		}
	}
}

// The old base goes, and so do a hand, a copy with its hand, and a copy whose hand stays.
func TestWholeBookWithout(t *testing.T) {
	edition, _ := book(*bookWords)
	edition.Corrects = map[string]string{"M3": "M2", "M5": "M4", "M7": "M6", "M9": "M8"}
	without := []string{"M0", "M3", "M4", "M5", "M6"}
	want, err := Reconstruct(edition)
	if err != nil {
		t.Fatal(err)
	}
	want = slices.DeleteFunc(want, func(each Wording) bool { return slices.Contains(without, each.Siglum) })
	start := time.Now()
	fresh, err := RebaseWithout(edition, "M7", Hebrew, without)
	if err != nil {
		t.Fatal(err)
	}
	t.Log("rebase took", time.Since(start))

	got, err := Reconstruct(fresh)
	if !slices.EqualFunc(got, want, func(a, b Wording) bool { return a.Siglum == b.Siglum && slices.Equal(a.Tokens, b.Tokens) }) {
		t.Errorf("wrong wordings; error: %v", err)
	}
	if len(fresh.Corrects) != 1 || fresh.Corrects["M9"] != "M8" {
		t.Errorf("got the hands %v", fresh.Corrects)
	}
}
