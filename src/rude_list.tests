import ./rudeness { listed_pieces }

// Any other piece would give some seeds another language, and a club may have kept only the seed.
test "only the listed pieces are avoided" {
  expect rude_pieces.words().all(piece => listed_pieces.words().has(piece))
}
