import ./samples { cat, cats, dog, dogs }

test "each difference is one change, and so is a swap of subject and object" {
  base = Sentence { subject: cat, verb: :see, object: dogs }
  expect changes(base, base) == 0
  expect changes(base, Sentence { ..base, tense: :past }) == 1
  expect changes(base, Sentence { ..base, subject: cats, object: dog }) == 2
  expect changes(base, Sentence { ..base, subject: dogs, object: cat }) == 1
  expect changes(base, Sentence { subject: cat, verb: :sing }) == 2
}

// The claim that no example is padding takes its idea of a close contrast from `changes`.
test "any one word, number or tense counts as one change, in the subject or the object" {
  base = Sentence { subject: cat, verb: :see, object: dog }
  changed = each(
    Sentence { ..base, subject: cats },
    Sentence { ..base, subject: Phrase { noun: :owl } },
    Sentence { ..base, subject: Phrase { ..cat, adjective: :big } },
    Sentence { ..base, object: dogs },
    Sentence { ..base, object: Phrase { noun: :owl } },
    Sentence { ..base, object: Phrase { ..dog, adjective: :big } },
    Sentence { ..base, verb: :hear },
    Sentence { subject: cat, verb: :sing },
  )

  expect changes(base, changed) == 1
  expect changes(base, Sentence { ..changed, tense: :future }) == 2
}

test "two sentences are as many changes apart in either direction" (a: Sentence, b: Sentence) {
  expect changes(a, b) == changes(b, a)
}

test "a sentence is isolated if every other is more than two changes away" {
  base = Sentence { subject: cat, verb: :sing }
  near = Sentence { ..base, subject: dogs }
  far = Sentence { subject: cats, verb: :see, tense: :past, object: dogs }
  expect isolated_count([base, near]) == 0
  expect isolated_count([base, near, far]) == 1
  expect isolated_count([base, far]) == 2
}
