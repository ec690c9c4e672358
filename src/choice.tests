import ./clue_file

fn choose(names: [Text]) -> Choice {
  find(clue_file.parse("event bridge\npicture quay\npicture Cé\npicture 12\u{a0}b"), names)
}

test "with no names, all of the pictures are chosen" {
  expect choose([]) == Choice { pictures: [0, 1, 2], is_by_name: false }
}

test "pictures are chosen once each, in the order listed" {
  expect choose(["Cé", "quay", "Cé"]) == Choice { pictures: [0, 1], is_by_name: true }
}

test "names match as they do in the file" {
  expect choose([each("cé", "CÉ", "ce\u{301}", "\u{a0}cé")]).pictures == [1]
  expect choose(["12\u{202f}B"]).pictures == [2]
}

test "a name that isn't a picture's is refused, whatever is chosen with it" {
  name: Text = each("Bridge", "ce", "qua", "quays", "12b", "quay\u{200b}", "quay,cé", "")
  expect choose(["quay", name]) fails UnknownNames { list: [name] }
}

test "each unknown name is given once, as it was typed" {
  expect choose(["Qauy", "cé", "bridge", "Qauy"]) fails UnknownNames { list: ["Qauy", "bridge"] }
}
