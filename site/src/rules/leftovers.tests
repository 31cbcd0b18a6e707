// Words that take off more items than one, or than they name.
import ./helpers { outcome }

test "what's spared at the end of a list of skips isn't swapped" {
  expect outcome("6 apples, 3 lemons, 2 limes | skip the apples, lemons, not the limes")
    == "2 Limes"
}
