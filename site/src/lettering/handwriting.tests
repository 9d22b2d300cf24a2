import test_tabs { css, open_tab }

// A browser that refuses a font says nothing, and uses another.
test "the browser writes in her hand" with test_tabs {
  advances = "1 January".bytes.sum(byte => {
    letter = alphabet.letters().first_where(each_letter => each_letter.character == Char(byte))
    ink(letter else panic("no such letter"), 1.25).advance
  })

  font_size = 20.8
  expect open_tab("/")
    .bounding_box(css("#date")).width
    .is_near(F64(advances) * font_size / 1000.0, 0.5)
}
