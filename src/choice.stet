// Finds the pictures that were asked for by name.
import ./evidence { Chosen, Evidence, name_key }

pub data Choice { pictures: Chosen, is_by_name: Bool }

// The names that aren't any picture's, as they were typed.
pub data UnknownNames { list: List<Text> }

fn is_called(evidence: Evidence, picture: Int, name: Str) -> Bool {
  name_key(evidence.pictures[picture].name) == name_key(name)
}

// With no names, all of the pictures are chosen.
pub fn find(evidence: Evidence, names: [Text]) -> Choice {
  // This also proves that the chosen fit their type: each is there once, in the order listed.
  claim never panics
  claim fails == any name in names {
    every label in evidence.pictures { name_key(label.name) != name_key(name) }
  }

  claim if succeeds { evidence.has_all(result.pictures) }
  claim if succeeds {
    every picture, label in evidence.pictures {
      result.pictures.has(picture)
        == (names.size == 0 or any name in names { name_key(label.name) == name_key(name) })
    }
  }

  all = evidence.all_pictures()
  if names.is_empty() { return Choice { pictures: all, is_by_name: false } }
  unknown = names.filter(name => not all.any(picture => is_called(evidence, picture, name)))
  if not unknown.is_empty() { fail UnknownNames { list: Set.of(unknown).keys() } }
  pictures = all.filter(picture => names.any(name => is_called(evidence, picture, name)))
  Choice { pictures, is_by_name: true }
}
