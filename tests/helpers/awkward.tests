// Text that could be taken for notation.

// Words that could be taken for notation, for a siglum or for each other.
pub const awkward_words: List<Text> = [
  "a", "A", "a,", "אוֹר", "אור׃", "אור׳", "את־", "־", "-", "׀", "om.", "lac.", "חסר", "ליתא", "(1)",
  "a(2)", ".", "..", "a..", "[a", "a]", ";", "a:", "\\", "חסר,", "(Lac.)", "חסר;", "(a)", "a—",
  "או\"ר", "או''ר", "\"", "txt.", "כבפנים", "lac.-1", "חסר—",
]

// These aren't words by themselves, but a text may have them.
pub const awkward_texts: List<Text> = awkward_words + ["…", "...", "[", "]"]

pub type Awkward = Int where 0 <= it < awkward_words.size
pub type AwkwardText = Int where 0 <= it < awkward_texts.size

pub fn escape_all(text: Str) -> Text {
  text.char_list().map(char => if char == ' ' { " " } else { "\\{char}" }).join("")
}
