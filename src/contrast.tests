import ./samples { cat, cats, dog, dogs }

test "each difference is one change, and so is a swap of subject and object" {
  base = Sentence { subject: cat, verb: :see, object: dogs }
  expect changes(base, base) == 0
  expect changes(base, Sentence { ..base, tense: :past }) == 1
  expect changes(base, Sentence { ..base, subject: cats, object: dog }) == 2
  expect changes(base, Sentence { ..base, subject: dogs, object: cat }) == 1
  expect changes(base, Sentence { subject: cat, verb: :sing }) == 2
}

test "the count is the same both ways" (a: Sentence, b: Sentence) {
  expect changes(a, b) == changes(b, a)
}

test "a sentence is isolated if every other is more than two changes away" {
  base = Sentence { subject: cat, verb: :sing }
  near = Sentence { ..base, subject: dogs }
  far = Sentence { subject: cats, verb: :see, tense: :past, object: dogs }
  expect isolated_count([base, near]) == 0
  expect isolated_count([base, near, far]) == 1
  expect isolated_count([base, far]) == 2
}
