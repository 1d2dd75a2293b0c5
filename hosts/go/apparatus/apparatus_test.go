package apparatus

import (
	"errors"
	"reflect"
	"sync"
	"testing"
)

var sample = Edition{
	Sigla:   []string{"א", "ב", "ג"},
	Base:    "א",
	Passage: "יהי אור ויהי אור",
	Notes:   "אור (1)] ב: מאור; ג פגום\nויהי … אור] ב ליתא; ג לקונה",
}

var sampleWordings = []Wording{
	{"א", []Token{{Word, "יהי"}, {Word, "אור"}, {Word, "ויהי"}, {Word, "אור"}}},
	{"ב", []Token{{Word, "יהי"}, {Word, "מאור"}}},
	{"ג", []Token{{Word, "יהי"}, {Damaged, ""}, {Missing, ""}}},
}

func expectWordings(t *testing.T, edition Edition, want []Wording) {
	t.Helper()
	if got, err := Reconstruct(edition); err != nil || !reflect.DeepEqual(got, want) {
		t.Errorf("got %v, %v; want %v", got, err, want)
	}
}

func TestReconstruct(t *testing.T) {
	expectWordings(t, sample, sampleWordings)
	expectWordings(t, Edition{Sigla: []string{"A"}, Base: "A"}, []Wording{{"A", []Token{}}})
}

func TestLocate(t *testing.T) {
	edition := sample
	edition.Notes = "אור (1)] ב ליתא\nיהי] א פגום"
	want := []Anchor{{1, 7, 13, false}, {2, 0, 6, true}}
	if got, err := Locate(edition); err != nil || !reflect.DeepEqual(got, want) {
		t.Errorf("got %v, %v", got, err)
	}
}

func TestRebase(t *testing.T) {
	for _, language := range []Language{Latin, Hebrew} {
		for _, base := range sample.Sigla {
			fresh, err := Rebase(sample, base, language)
			if err != nil || fresh.Base != base {
				t.Fatalf("got %v, %v", fresh, err)
			}
			expectWordings(t, fresh, sampleWordings)
		}
	}
}

func TestRebaseRefusesBadArguments(t *testing.T) {
	var problem *Problem
	if _, err := Rebase(sample, "ד", Latin); !errors.As(err, &problem) || problem.Reason != UnknownSiglum {
		t.Errorf("got %#v", err)
	}
	if _, err := Rebase(sample, "ב", Language(9)); err == nil {
		t.Error("the language was accepted")
	}
}

func TestRebaseWithout(t *testing.T) {
	want := Edition{Sigla: []string{"ב"}, Base: "ב", Passage: "יהי מאור"}
	if got, err := RebaseWithout(sample, "ב", Hebrew, []string{"ג", "א", "ג"}); err != nil || !reflect.DeepEqual(got, want) {
		t.Errorf("got %v, %v", got, err)
	}

	for siglum, want := range map[string]Problem{
		"ב": {InvalidSiglum, "ב", 0, `"ב": the new base can't be left out`},
		"ד": {UnknownSiglum, "ד", 0, `"ד": this isn't one of the edition's copies`},
		"":  {UnknownSiglum, "", 0, `"": this isn't one of the edition's copies`},
	} {
		var got *Problem
		if _, err := RebaseWithout(sample, "ב", Latin, []string{siglum}); !errors.As(err, &got) || *got != want {
			t.Errorf("got %#v", err)
		}
	}
	if _, err := RebaseWithout(sample, "ב", Latin, []string{"\xff"}); err == nil {
		t.Error("a siglum that isn't UTF-8 was accepted")
	}
}

func TestProblem(t *testing.T) {
	edition := sample
	edition.Notes = "\nאור] ב ליתא"
	want := Problem{AmbiguousQuotation, "אור", 2,
		`line 2: "אור": this quotation fits more than one place, so it needs a number such as (2)`}

	var got *Problem
	if _, err := Reconstruct(edition); !errors.As(err, &got) || *got != want {
		t.Errorf("got %#v", err)
	}
	if _, err := Reconstruct(Edition{}); !errors.As(err, &got) || got.Reason != UnknownSiglum {
		t.Errorf("got %#v", err)
	}
}

func TestHands(t *testing.T) {
	edition := Edition{
		Sigla:    []string{"A", "B", "B2"},
		Corrects: map[string]string{"B2": "B"},
		Base:     "B2",
		Passage:  "a b",
		Notes:    "a] B dam.\nb] B dam.; B2 txt.\n",
	}
	if got, err := Locate(edition); err != nil || !reflect.DeepEqual(got, []Anchor{{1, 0, 1, true}, {2, 2, 3, false}}) {
		t.Errorf("got %v, %v", got, err)
	}
	if got, err := Rebase(edition, "B2", Latin); err != nil || !reflect.DeepEqual(got, edition) {
		t.Errorf("got %v, %v", got, err)
	}

	edition.Corrects = map[string]string{"B": "B2", "B2": "D"}
	want := Problem{InvalidSiglum, "B", 0, `"B": a hand has to be listed after what it corrects`}
	var got *Problem
	if _, err := Reconstruct(edition); !errors.As(err, &got) || *got != want {
		t.Errorf("got %#v", err)
	}
}

func TestInvalidUTF8EndsOnlyItsOwnCall(t *testing.T) {
	edition := sample
	edition.Passage += " \xff"
	if _, err := Reconstruct(edition); err == nil {
		t.Error("the passage was accepted")
	}
	expectWordings(t, sample, sampleWordings)
}

func TestConcurrentCalls(t *testing.T) {
	var group sync.WaitGroup
	for range 16 {
		group.Add(1)
		go func() {
			defer group.Done()
			for range 100 {
				expectWordings(t, sample, sampleWordings)
			}
		}()
	}
	group.Wait()
}
