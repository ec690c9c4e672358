import ./clue_file

test "a trip can't both reach and leave a subject by date, once its dates have been shown" {
  lines = "picture a\npicture b\npicture c\na dated 1905\na dated 1805\nb dated 1880\n"
  links = clue_file.parse(lines + "b before c\nc before a\n").links()
  expect Routes.new(3, links, []).trip_from(1) == [1, 0, 1]
  expect Routes.new(3, links, [0]).trip_from(1) == [1, 2, 0, 1]
}

test "a trip may start from a subject that it reaches by date" {
  lines = "picture a\npicture b\na dated 1905\na dated 1805\nb dated 1800\na before b\n"
  expect Routes.new(2, clue_file.parse(lines).links(), [0]).trip_from(0) == [0, 1, 0]
}
