test "clashing, matching and colliding each ignore something different" {
  (other, clashes, matches, collides) = each(
    ("Motor", true, true, true),
    ("MOTOR", true, false, true),
    ("Mo\u{ad}tor", true, true, false),
    ("MO\u{ad}TOR", true, false, false),
    ("Home", false, false, false),
  )

  expect clash("Motor", other) == clashes
  expect (first_clash(["Motor", Name(other)]) == other) == clashes
  expect (find_match(["Motor"], other) == 0) == matches
  expect (without_matches(["Motor", Name(other)]) == ["Motor"]) == matches
  expect any_collide(["Motor", other]) == collides
}

test "invisible characters can't keep spaces or an accent apart" {
  expect first_clash(["Fire risk", "Fire \u{200b} risk"]) is not none
  expect first_clash(["Santé", "Sante\u{34f}\u{301}"]) is not none
  expect first_clash(["Fire risk", "Fire\u{200b}risk"]) is none
}
