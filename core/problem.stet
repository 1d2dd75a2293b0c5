// Why an edition was refused, in words for its editor.

pub table Reason      | advice: Str {
  invalid_siglum      | "a siglum has to be one word that isn't a keyword, without , : ; ] or \\"
  duplicate_siglum    | "this copy is listed twice"
  unknown_siglum      | "this isn't one of the edition's copies"
  malformed_note      | "expected a note such as `quotation] A B: words; C om.`"
  unclear_word        | "this could be notation, so put \\ before a keyword or a mark that's part of the text"
  misplaced_gap       | "a gap belongs in a note, as lac. or dam., or in a reading as [lac.] or [dam.]"
  quotation_not_found | "the passage doesn't have this quotation"
  ambiguous_quotation | "this quotation fits more than one place, so it needs a number such as (2)"
  conflicting_notes   | "this copy has two readings for one place"
  base_differs        | "the base reads as the passage does, except where it has a gap"
}

// Why a siglum is invalid, if that isn't for its spelling.
pub table Misuse | advice: Str {
  listed_early   | "a hand has to be listed after what it corrects"
  base_left_out  | "the new base can't be left out"
}

// `subject` is the text at fault. `line` counts the notes' lines from 1, and is 0 if the problem
// isn't in the notes.
pub data Problem { reason: Reason, subject: Text, line: Size = 0, misuse: Misuse? = none }

pub fn Problem.new(reason: Reason, subject: Str) -> Problem { Problem { reason, subject } }

pub Problem is Shown {
  fn text(self) -> Text {
    advice = if @misuse is some(misuse) { misuse.advice } else { @reason.advice }
    message = "\"{@subject}\": {advice}"
    if @line == 0 { message } else { "line {@line}: {message}" }
  }
}
