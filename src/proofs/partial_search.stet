part of partial_search

// Choosing more faults keeps the mildest.
proof fn still_has_mildest(chosen: Set<Size>, more: Set<Size>, faults: [Score]) {
  require more.has_all(chosen), has_mildest(chosen, faults)
  claim has_mildest(more, faults)
}
