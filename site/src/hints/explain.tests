import ../rules/cats { all_but, only }
import ../rules/contact { Clue }
import ../rules/notes { first_notes }
import ../rules/sketches { riddle_of }
import ./remarks { Verdict }

const clue = Clue { border: :between(:soot, :earl), length: 2 }

test trouble {
  :too_much(clue)    => "Soot and Earl would touch too much"
  :too_little(clue)  => "Soot and Earl couldn't touch enough"
  :cut_off(:tofu, 0) => "Tofu would be cut in two"
  :deserted(0)       => "a square would have no cat left"
}

test "a hint gives the reason that its deduction has" {
  (ruled_out, conflict, words) = each(
    (only(:soot), Conflict.too_much(clue), "Soot and Earl share 2 edges, and no more"),
    (
      only(:tofu),
      Conflict.too_little(clue),
      "Soot and Earl share 2 edges, and only 16 could still be theirs",
    ),
    (only(:tofu), Conflict.cut_off(:tofu, 0), "Tofu is walled off from part of the box"),
    (all_but(:tofu), Conflict.cut_off(:tofu, 1), "Tofu has no other way to join up"),
  )

  // Of the 24 edges, 8 are beside the face of some other cat.
  riddle = riddle_of("sEeM / Seem / sTtm / Cctm")
  expect premise([Deduction { square: 0, ruled_out, conflict }], riddle, first_notes(riddle))
    == words
}

test "a remark gives its row and then its column, and names each of its cats" {
  (verdict, words) = each(
    (Verdict.goes_to(:tofu), "Row 2, column 6 goes to Tofu."),
    (Verdict.ruled_out(only(:earl)), "Earl is ruled out of row 2, column 6."),
    (
      Verdict.ruled_out(only(:soot).plus(:cocoa)),
      "Soot and Cocoa are ruled out of row 2, column 6.",
    ),
    (Verdict.wrong_paint(:mango), "Row 2, column 6 isn't Mango's."),
    (Verdict.wrong_cross(:soot), "Soot shouldn't be ruled out of row 2, column 6."),
    (Verdict.supposed(:cocoa), "Suppose that row 2, column 6 were Cocoa's."),
    (Verdict.would_be_ruled_out(only(:tofu)), "Tofu would be ruled out of row 2, column 6."),
  )

  expect describe_remark(Box(6, 5), Remark { square: 11, verdict }) == words
}
