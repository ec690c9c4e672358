// What can be wrong with a line, and how that's put to the volunteer.
part of clue_file

pub data Mistake { line_number: Int, problem: Problem }
pub data Mistakes { list: List<Mistake> }

pub type Problem =
  | not_utf8
  | hidden_character(word: Text)
  | not_a_comment
  | not_understood
  | bad_date(periods.Problem)
  | with_colon_hint(Problem)
  | name_starts_comment
  | name_ends_in_colon
  | repeated_picture(Text)
  | repeated_event(Text)
  | unknown_name(Text)
  | too_many_pictures
  | too_many_events

pub fn Problem.message(self) -> Text {
  match self {
    :not_utf8 => "this isn't UTF-8 text, so save the file as UTF-8"
    :hidden_character(word) => "'{spelled_out(word)}' has a hidden character, so type it again"
    :not_a_comment => "a comment needs a space after its #, and a name can't start with #"
    :not_understood =>
      "expected 'picture A', 'event A', 'A before B', 'A after B' or 'A dated 1905'"
    :bad_date(:unreadable) =>
      "expected a real date such as '1905', 'June 1905', '14 June 1905', '1890 to 1895', "
        + "'1900 or earlier' or '1900 or later'"
    :bad_date(:backwards) => "the range ends before it starts"
    :with_colon_hint(problem) => "{problem.message()}, and a note needs a space after its colon"
    :name_starts_comment => "a name can't start with #, which starts a comment"
    :name_ends_in_colon => "a name can't end in a colon, which starts a note"
    :repeated_picture(name) => "there's already a picture called '{name}'"
    :repeated_event(name) => "there's already an event called '{name}'"
    :unknown_name(name) => "there's no picture or event called '{name}'"
    :too_many_pictures => "too many pictures: the most that can be counted is {max_pictures}"
    :too_many_events => "too many events: the most that can be listed is {max_events}"
  }
}

fn spelled_out(word: Str) -> Text {
  word.char_list()
    .map(c => if is_hidden(c) { "<U+{Int(c).hex(4).upper_ascii()}>" } else { "{c}" })
    .join("")
}

// A word with a colon in it may have been meant to start a note.
fn with_any_hint(problem: Problem, text: Str) -> Problem {
  is_unreadable = problem is :not_understood | :bad_date(:unreadable)
  if is_unreadable and cut_note(text).0.has(':') { :with_colon_hint(problem) } else { problem }
}
