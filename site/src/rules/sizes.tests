// Corrections that give only a unit, a package's size or a share, and so don't say how many.
import ./helpers { outcome }

test "a correction with no count leaves the amount, and asks" {
  (texts, kept) = each(
    ("3 kg beef | sorry, I meant lb not kg", "7 Ground beef"),
    ("3 eggs | I meant dozen", "1 Large eggs"),
    ("3 cartons of eggs | I mean the 12 packs", "3 Large eggs"),
    ("3 bags of carrots | make them 1 lb bags", "3 Carrots"),
    ("3 cans of beans, only the 15 oz ones", "3 Black beans"),
    ("6 limes | actually just half of that", "6 Limes"),
  )
  expect outcome(texts) == "{kept}, ?"
}

test "a correction that has a count goes ahead" {
  (texts, expected) = each(
    ("8 limes | make it half a dozen", "6 Limes"),
    ("3 bags of carrots | make it a 5 lb bag", "5 Carrots"),
    ("3 cans of beans | make it two 15 oz cans", "2 Black beans"),
    ("3 cartons of eggs | make it 12 cartons", "12 Large eggs"),
    ("2 packs of bacon | make them 4 packs", "4 Bacon"),
    ("3 lb beef | make that 1/2", "1 Ground beef"),
    ("3 lb beef | make that half of a pound", "1 Ground beef"),
    ("3 lb beef | oh wait, dozen eggs", "3 Ground beef, 1 Large eggs"),
  )
  expect outcome(texts) == expected
}
