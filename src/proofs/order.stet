// Words and lemmas about lists of keys, which the proofs of all the sorts share.

// A proof's numbers have no limits. An importer's proof doesn't infer this one for a lemma.
pub spec fn is_key(number: Int) -> Bool { Int.min_value() <= number <= Int.max_value() }

pub spec fn ascends(keys: [Int], from: Int, to: Int) -> Bool {
  0 <= from and to <= keys.size and every j in from..to {
    every i in from..j { keys[i] <= keys[j] }
  }
}

pub spec fn is_ascending(keys: [Int]) -> Bool { ascends(keys, 0, keys.size) }

pub proof fn neighbors_decide_the_order(keys: [Int]) {
  require every at in 1..keys.size { keys[at - 1] <= keys[at] }
  claim is_ascending(keys)

  if keys.size > 0 { neighbors_decide_the_order(keys[..keys.size - 1]) }
}

// Where the keys reach a limit.
pub spec fn first_at_least(keys: [Int], from: Int, to: Int, limit: Int) -> Int {
  opaque

  require from <= to, ascends(keys, from, to)
  decreases to - from
  claim from <= result <= to
  claim every at in from..to { (keys[at] >= limit) == (at >= result) }

  if from == to or keys[from] >= limit { from } else { first_at_least(keys, from + 1, to, limit) }
}
