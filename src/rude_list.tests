import ./rudeness { listed_pieces }

// Any other piece would give some seeds another language, and a club may have kept only the seed.
test "the rude list has no piece that the owner didn't list" {
  expect rude_pieces.words().all(piece => listed_pieces.words().has(piece))
}
