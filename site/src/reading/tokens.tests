fn spelled(wording: Str) -> Text { tokens_of(wording).map(token => token.text).join(" ") }

expect spelled("3½ mi. N.N.E. of St. Mary’s") == "3 1/2 mi n n e of st marys"
expect spelled("Near Ashby. 12.vi.1887") == "near ashby , 12 vi 1887"
expect spelled("Kent: north-east of Brontë (by road)") == "kent : north east of bronte , by road ,"
expect spelled("1,200 yds, .5 km, ca.5 km") == "1,200 yds , .5 km , ca 5 km"
expect spelled("3-4 mi - a 2-mile walk") == "3 - 4 mi , a 2 mile walk"
expect spelled("\"The Gap\"? 1850' 1880's") == "the gap ? 1850 ' 1880 s"
expect spelled("near\u{a0}Ashby\r\n") == "near ashby ,"
expect spelled("  ") == ""

test "tokens lie in order in the wording" (wording: Text) {
  var end = 0
  for token in tokens_of(wording) {
    expect end <= token.start < token.end and wording.slice(token.start, token.end) is not none
    end = token.end
  }
}

// After a word, a number, a closing mark or another point, it may be a full stop.
test "no other mark takes the point off a number that starts with one" (mark: Char, places: u8) {
  if unicode.is_word_char(mark) or mark is '.' | ')' | ']' | '”' | '’' | '\'' { return }
  expect tokens_of("Ashby {mark}.{places}").last()?.text == ".{places}"
}
