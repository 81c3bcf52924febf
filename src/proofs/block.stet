// The build checks the networks that are written out, as it does the others.
part of block

type Verdict { has_passed: Bool }
  claim if @has_passed {
    network.sorts(decoded(sort_8), 8, 0, 8) and network.merges_bits(decoded(merge_16), 16, 0, 8, 16)
  }

const verdict = Verdict { has_passed: check_networks() }

fn check_networks() -> Bool {
  claim if result {
    network.sorts(decoded(sort_8), 8, 0, 8) and network.merges_bits(decoded(merge_16), 16, 0, 8, 16)
  }

  (sorter, merger) = (sort_8.map(exchange_of), merge_16.map(exchange_of))
  prove sorter == decoded(sort_8) and merger == decoded(merge_16)
  network.check_sorts(sorter, 8, 0, 8) and network.check_merges(merger, 16, 0, 8, 16)
}

fn exchange_of(step: u8) -> Exchange { Exchange { low: step / 16, high: step % 16 } }

spec fn decoded(steps: [u8]) -> List<Exchange> {
  opaque

  claim result.size == steps.size
  claim every at in 0..steps.size { result[at] == exchange_of(steps[at]) }

  steps.map(step => exchange_of(step))
}

proof fn sort_8_sorts(keys: [Int]) {
  require keys.size == 8
  claim is_ascending(run(decoded(sort_8), keys))

  prove verdict.has_passed
}

proof fn merge_16_merges(keys: [Int]) {
  require keys.size == 16, ascends(keys, 0, 8), ascends(keys, 8, 16)
  claim is_ascending(run(decoded(merge_16), keys))

  prove verdict.has_passed

  network.merging(decoded(merge_16), keys, 0, 8, 16)
}
