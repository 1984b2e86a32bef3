part of partial_search

proof fn still_has_mildest(chosen: Set<Size>, more: Set<Size>, faults: [Score]) {
  require more.has_all(chosen), has_mildest(chosen, faults)
  claim has_mildest(more, faults)

  prove every fault: Score {
    count_no_worse(chosen, faults, fault) <= count_no_worse(more, faults, fault)
  }
}
