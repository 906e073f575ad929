test "letters go on past z" {
  ordinals: List<Size> = [0, 1, 26, 27, 28, 52, 53, 702, 703]
  expect ordinals.map(ordinal => in_letters(ordinal, 'a'))
    == ["", "a", "z", "aa", "ab", "az", "ba", "zz", "aaa"]
}
