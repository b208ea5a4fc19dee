import ../rules/cats { all_but, only }
import ../rules/contact { Clue }

const clue = Clue { border: :between(:soot, :earl), length: 2 }

test trouble {
  :too_much(clue)    => "Soot and Earl would touch too much"
  :too_little(clue)  => "Soot and Earl couldn't touch enough"
  :cut_off(:tofu, 0) => "Tofu would be cut in two"
  :deserted(0)       => "a square would have no cat left"
}

test "a hint gives the reason that its deduction has" {
  (ruled_out, conflict, words) = each(
    (only(:soot), Conflict.too_much(clue), "Soot and Earl share 2 edges, and no more"),
    (
      only(:tofu),
      Conflict.too_little(clue),
      "Soot and Earl share 2 edges, and there's little room left for that",
    ),
    (only(:tofu), Conflict.cut_off(:tofu, 0), "Tofu is walled off from part of the box"),
    (all_but(:tofu), Conflict.cut_off(:tofu, 1), "Tofu has no other way to join up"),
  )

  expect premise([Deduction { square: 0, ruled_out, conflict }]) == words
}
