import test_tabs
import ./playing { onions, open_map_8 }

with test_tabs

test "the seller sets off with nine onions that spell a word" {
  expect onions(open_map_8()) == "PARTICLES"
}
