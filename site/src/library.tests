test "any library reads back as it was saved" (library: Library) {
  expect json.try_decode<Library>(json.encode(library)) == library
}
