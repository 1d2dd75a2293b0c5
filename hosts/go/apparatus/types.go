package apparatus

// #include "native/apparatus.h"
import "C"

// An Edition is a passage with its notes. All of its text has to be UTF-8.
type Edition struct {
	Sigla   []string `json:"sigla"` // Every copy and hand, including the base.
	Base    string   `json:"base"`
	Passage string   `json:"passage"`
	Notes   string   `json:"notes"` // One note on each line.

	// Corrects gives each hand's siglum the copy or hand that it corrects, which is listed before it.
	Corrects map[string]string `json:"corrects,omitempty"`
}

// A Language is that of the keywords in fresh notes.
type Language uint8

const (
	Latin  Language = C.apparatus_Language_latin
	Hebrew Language = C.apparatus_Language_hebrew
)

// A Kind says whether a token is a word or a gap, and why the gap is there.
type Kind int

const (
	Word Kind = iota
	Damaged
	Missing
)

// A Token is one word, or a gap of unknown length. A gap has no Text.
type Token struct {
	Kind Kind
	Text string
}

// A Wording is all that one copy reads.
type Wording struct {
	Siglum string
	Tokens []Token
}

// An Anchor says that the note on Line, counted from 1, quotes Passage[Start:End].
type Anchor struct {
	Line       int
	Start, End int
	BaseHasGap bool // The base is damaged or missing here, so the words may be another copy's.
}

// A Reason says why an edition was refused.
type Reason int

const (
	InvalidSiglum      Reason = C.apparatus_Reason_invalid_siglum
	DuplicateSiglum    Reason = C.apparatus_Reason_duplicate_siglum
	UnknownSiglum      Reason = C.apparatus_Reason_unknown_siglum
	MalformedNote      Reason = C.apparatus_Reason_malformed_note
	UnclearWord        Reason = C.apparatus_Reason_unclear_word
	MisplacedGap       Reason = C.apparatus_Reason_misplaced_gap
	QuotationNotFound  Reason = C.apparatus_Reason_quotation_not_found
	AmbiguousQuotation Reason = C.apparatus_Reason_ambiguous_quotation
	ConflictingNotes   Reason = C.apparatus_Reason_conflicting_notes
	BaseDiffers        Reason = C.apparatus_Reason_base_differs
)

// A Problem is a mistake in an edition, which its editor can mend.
type Problem struct {
	Reason  Reason
	Subject string // The text at fault.
	Line    int    // The line of the notes, from 1, or 0 if the mistake is elsewhere.
	Message string
}

func (p *Problem) Error() string { return p.Message }
