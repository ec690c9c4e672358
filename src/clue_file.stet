// Reads the file that the volunteers write. Every line is blank, a comment, a picture, an event, a
// clue or a mistake, and a file with any mistake gives no evidence at all.
//
// A line goes through the parts in this order:
// 1. lines.stet cuts it out of the file's bytes, and skips it if it's blank or a comment.
// 2. statements.stet reads its words.
// 3. names.stet lists the picture or the event that it introduces, if any.
// 4. clues.stet makes the clue that it gives, if any.
// Each of those may refuse it, with a Problem from mistakes.stet.
part clue_file/lines, clue_file/statements, clue_file/names, clue_file/clues, clue_file/mistakes

import unicode
import ./evidence { Dating, Evidence, Label, Sequence, Source, Subject, max_events, name_key }
import ./orders { max_pictures }
import ./periods { Period }

// Fails with all of the file's mistakes, in order.
pub fn parse(file: [u8]) -> Evidence {
  // No line is silently dropped: if the file is accepted, then all that it says is in the evidence.
  claim if succeeds {
    every index, bytes in split_lines(file) {
      read_line(index + 1, bytes) returns found
        and if found is some(line) {
          line.is_listed(result.pictures, result.events)
            and line.is_given(result.labels(), result.sequences, result.datings)
        }
    }
  }

  // No clue is made up, and each quotes the line that says it.
  claim if succeeds {
    every clue in result.sequences {
      line_at(split_lines(file), clue.source.line_number) is some(line)
        and line.gives_sequence(clue, result.labels())
    }
  }

  claim if succeeds {
    every clue in result.datings {
      line_at(split_lines(file), clue.source.line_number) is some(line)
        and line.gives_dating(clue, result.labels())
    }
  }

  // No picture or event is made up or there twice. For a picture, that would multiply the orders.
  claim if succeeds {
    every label in result.pictures {
      any number: Int {
        line_at(split_lines(file), number) is some(line) and line.statement == :picture(label)
      }
    }
  }

  claim if succeeds {
    every label in result.events {
      any number: Int {
        line_at(split_lines(file), number) is some(line) and line.statement == :event(label)
      }
    }
  }

  claim if succeeds {
    every j in 0..result.labels().size {
      every i in 0..j {
        name_key(result.labels()[i].name) != name_key(result.labels()[j].name)
      }
    }
  }

  var mistakes = List<Mistake>()
  lines = read_lines(split_lines(file), edit mistakes)

  // The names go first, so that a clue may use one that's listed further down.
  names = gather_names(lines, edit mistakes)
  clues = gather_clues(lines, names, edit mistakes)
  if not mistakes.is_empty() {
    fail Mistakes { list: mistakes.sorted_by(each => each.line_number) }
  }

  Evidence {
    pictures: names.pictures.labels,
    events: names.events.labels,
    sequences: clues.sequences,
    datings: clues.datings,
  }
}
