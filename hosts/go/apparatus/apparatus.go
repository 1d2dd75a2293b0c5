// Package apparatus reads an edition's notes on how its manuscripts differ.
//
// It keeps no state, so any number of goroutines may call it at once.
package apparatus

// #cgo LDFLAGS: ${SRCDIR}/native/libapparatus.a
// #include <stdlib.h>
// #include "native/apparatus.h"
import "C"

import (
	_ "embed"
	"fmt"
	"runtime"
	"slices"
	"unsafe"
)

// Embedding the archive makes Go's build cache notice when it changes.
//
//go:embed native/libapparatus.a
var _ string

// Reconstruct returns each copy's words and gaps, in the order of the edition's sigla.
// If the edition has a mistake, the error is a *Problem.
func Reconstruct(edition Edition) ([]Wording, error) {
	c := begin()
	defer c.end()

	var result C.apparatus_WordingListOrProblem
	if C.apparatus_try_reconstruct(c.heap, c.edition(edition), &result) != C.apparatus_RETURNED {
		return nil, stopped()
	}
	if result.kind != C.apparatus_WordingListOrProblem_ok {
		return nil, c.problem(member[C.apparatus_Problem](result.anon0[:]))
	}
	list := member[C.apparatus_WordingList](result.anon0[:])
	return goList(list.data, list.size, goWording), nil
}

// Locate returns where each note belongs in the passage, in the order of the notes.
// If the edition has a mistake, the error is a *Problem.
func Locate(edition Edition) ([]Anchor, error) {
	c := begin()
	defer c.end()

	var result C.apparatus_AnchorListOrProblem
	if C.apparatus_try_locate(c.heap, c.edition(edition), &result) != C.apparatus_RETURNED {
		return nil, stopped()
	}
	if result.kind != C.apparatus_AnchorListOrProblem_ok {
		return nil, c.problem(member[C.apparatus_Problem](result.anon0[:]))
	}
	list := member[C.apparatus_AnchorList](result.anon0[:])
	return goList(list.data, list.size, goAnchor), nil
}

// Rebase returns a passage and fresh notes that have the named copy as their base.
// If the edition has a mistake, or no such copy, the error is a *Problem.
func Rebase(edition Edition, base string, language Language) (Edition, error) {
	return RebaseWithout(edition, base, language, nil)
}

// RebaseWithout is like Rebase, but the fresh edition leaves out the sigla in without. A hand that
// stays, when what it corrects goes, becomes a plain copy.
// If one of them is unknown, or is the new base, the error is a *Problem.
func RebaseWithout(edition Edition, base string, language Language, without []string) (Edition, error) {
	c := begin()
	defer c.end()

	text := c.text(base)
	siglum := C.apparatus_Str{data: text.data, size: text.size}
	list := c.texts(without)
	leftOut := C.apparatus_TextSlice{data: list.data, size: list.size}
	var result C.apparatus_EditionOrProblem
	status := C.apparatus_try_rebase(c.heap, c.edition(edition), siglum, C.apparatus_Language(language), leftOut, &result)
	if status != C.apparatus_RETURNED {
		return Edition{}, stopped()
	}
	if result.kind != C.apparatus_EditionOrProblem_ok {
		return Edition{}, c.problem(member[C.apparatus_Problem](result.anon0[:]))
	}
	return goEdition(member[C.apparatus_Edition](result.anon0[:])), nil
}

// A call owns the memory of one use of the library. Results have to be copied before it ends.
type call struct {
	heap   *C.apparatus_Heap
	pinner runtime.Pinner
}

func begin() *call {
	runtime.LockOSThread() // The library keeps the reason for a stop with the thread.
	return &call{heap: (*C.apparatus_Heap)(C.calloc(1, C.sizeof_apparatus_Heap))}
}

func (c *call) end() {
	C.apparatus_free_heap(c.heap)
	C.free(unsafe.Pointer(c.heap))
	c.pinner.Unpin()
	runtime.UnlockOSThread()
}

// stopped says why a call gave no answer, such as that its text wasn't UTF-8.
func stopped() error {
	return fmt.Errorf("apparatus: %s", C.GoString(C.apparatus_stopped()))
}

func (c *call) problem(problem C.apparatus_Problem) error {
	var message C.apparatus_Text
	if C.apparatus_try_explain(c.heap, &problem, &message) != C.apparatus_RETURNED {
		return stopped()
	}
	return &Problem{
		Reason:  Reason(problem.reason),
		Subject: goText(problem.subject),
		Line:    int(problem.line),
		Message: goText(message),
	}
}

// text lends a string to the library until the call ends.
func (c *call) text(s string) C.apparatus_Text {
	if s == "" {
		return C.apparatus_Text{}
	}
	data := unsafe.StringData(s)
	c.pinner.Pin(data)
	return C.apparatus_Text{data: (*C.char)(unsafe.Pointer(data)), size: C.size_t(len(s))}
}

func (c *call) texts(strings []string) C.apparatus_TextList {
	texts := make([]C.apparatus_Text, len(strings))
	for i, s := range strings {
		texts[i] = c.text(s)
	}
	c.pinner.Pin(unsafe.SliceData(texts))
	return C.apparatus_TextList{data: unsafe.SliceData(texts), size: C.size_t(len(texts))}
}

func (c *call) edition(edition Edition) *C.apparatus_Edition {
	return &C.apparatus_Edition{
		sigla:   c.texts(edition.Sigla),
		base:    c.text(edition.Base),
		passage: c.text(edition.Passage),
		notes:   c.text(edition.Notes),
		hands:   c.hands(edition.Corrects),
	}
}

// hands are sorted, so that an edition with two mistakes always gets the same problem.
func (c *call) hands(corrects map[string]string) C.apparatus_HandList {
	var sigla []string
	for siglum := range corrects {
		sigla = append(sigla, siglum)
	}
	slices.Sort(sigla)
	hands := make([]C.apparatus_Hand, len(sigla))
	for i, siglum := range sigla {
		hands[i] = C.apparatus_Hand{siglum: c.text(siglum), corrects: c.text(corrects[siglum])}
	}
	c.pinner.Pin(unsafe.SliceData(hands))
	return C.apparatus_HandList{data: unsafe.SliceData(hands), size: C.size_t(len(hands))}
}

// member reads a member of a C union, which cgo shows as bytes.
func member[T any](union []byte) T {
	return *(*T)(unsafe.Pointer(unsafe.SliceData(union)))
}

func goText(text C.apparatus_Text) string {
	return string(unsafe.Slice((*byte)(unsafe.Pointer(text.data)), text.size))
}

func goList[From, To any](data *From, size C.size_t, convert func(From) To) []To {
	items := make([]To, size)
	for i, item := range unsafe.Slice(data, size) {
		items[i] = convert(item)
	}
	return items
}

func goEdition(edition C.apparatus_Edition) Edition {
	return Edition{
		Sigla:    goList(edition.sigla.data, edition.sigla.size, goText),
		Base:     goText(edition.base),
		Passage:  goText(edition.passage),
		Notes:    goText(edition.notes),
		Corrects: goCorrects(edition.hands),
	}
}

func goCorrects(hands C.apparatus_HandList) map[string]string {
	if hands.size == 0 {
		return nil
	}
	corrects := map[string]string{}
	for _, hand := range unsafe.Slice(hands.data, hands.size) {
		corrects[goText(hand.siglum)] = goText(hand.corrects)
	}
	return corrects
}

func goAnchor(anchor C.apparatus_Anchor) Anchor {
	return Anchor{
		Line:       int(anchor.line),
		Start:      int(anchor.start),
		End:        int(anchor.end),
		BaseHasGap: bool(anchor.base_has_gap),
	}
}

func goWording(wording C.apparatus_Wording) Wording {
	return Wording{
		Siglum: goText(wording.siglum),
		Tokens: goList(wording.tokens.data, wording.tokens.size, goToken),
	}
}

func goToken(token C.apparatus_Token) Token {
	switch {
	case token.kind == C.apparatus_Token_word:
		return Token{Kind: Word, Text: goText(member[C.apparatus_Text](token.anon0[:]))}
	case member[C.apparatus_Loss](token.anon0[:]) == C.apparatus_Loss_damaged:
		return Token{Kind: Damaged}
	default:
		return Token{Kind: Missing}
	}
}
