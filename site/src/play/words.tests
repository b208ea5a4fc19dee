test parties {
  :between(:soot, :earl) => "Soot and Earl"
  :along(:tofu, :top)    => "Tofu and the top"
  :along(:tofu, :right)  => "Tofu and the right side"
  :along(:tofu, :bottom) => "Tofu and the bottom"
  :along(:tofu, :left)   => "Tofu and the left side"
}

test "an entry says what's made, and what's owed or over" {
  (made, wanted, words): (Int, Int?, Str) = each(
    (1, 3, "share 3 edges: 1 made, 2 owed."),
    (3, 3, "share 3 edges: all made."),
    (5, 3, "share 3 edges: 5 made, 2 too many."),
    (0, 0, "refuse to touch."),
    (1, 0, "refuse to touch: 1 made, 1 too many."),
    (2, none, "may share any length: 2 made."),
  )

  expect describe_entry(:between(:soot, :earl), Entry { made, wanted }) == "Soot and Earl {words}"
}
