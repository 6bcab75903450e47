// Why the fewest and rarest escapes are the cheapest.
part of cheapest

// Given a file's counts, `choose` finds the cheapest quoting for it.
pub proof fn choice_is_cheapest(unsafe: Unsafe, counts: Counts, file: [u8]) {
  require are_counts_of(counts, file)

  claim is_cheapest(choose(unsafe, counts), file)

  chosen = choose(unsafe, counts)
  prove every rival: Quoting {
    if identical(rival.unsafe, chosen.unsafe) { chosen.cost(file) <= rival.cost(file) }
  } by {
    prove can_spell_all(safe_count(unsafe), rival.escapes.size)
    prove chosen.escapes.size <= rival.escapes.size  // since ours are the fewest that can
    fewer_and_rarer(chosen.escapes, rival.escapes, counts)
    add_up(chosen.escapes, counts, file)
    add_up(rival.escapes, counts, file)
    prove chosen.cost(file)
      == file.count(byte => not is_safe(unsafe, byte))
        + file.count(byte => chosen.escapes.has(byte))
    prove rival.cost(file)
      == file.count(byte => not is_safe(unsafe, byte)) + file.count(byte => rival.escapes.has(byte))
  }
}

// Escapes cost a file the sum of their counts.
proof fn add_up(escapes: [u8], counts: Counts, file: [u8]) {
  require are_counts_of(counts, file), escapes.all_distinct(byte => byte)
  decreases escapes.size

  claim file.count(byte => escapes.has(byte)) == escapes.sum(escape => counts[escape])

  if escapes.size > 0 { add_up(escapes[1..], counts, file) }
}

// Each of ours is matched with one of theirs: itself if they have it, or else one that we lack.
proof fn fewer_and_rarer(ours: [u8], theirs: [u8], counts: Counts) {
  require ours.size <= theirs.size,
    ours.all_distinct(byte => byte),
    theirs.all_distinct(byte => byte)
  require every our in ours {
    every their in theirs { ours.has(their) or counts[our] <= counts[their] }
  }

  decreases ours.size

  claim ours.sum(byte => counts[byte]) <= theirs.sum(byte => counts[byte])

  if ours.first() is some(our) {
    rest = ours[1..]
    if theirs.find(our) is some(at) {
      fewer_and_rarer(rest, theirs.without(at), counts)
    } else if theirs.find_where(their => not rest.has(their)) is some(at) {
      fewer_and_rarer(rest, theirs.without(at), counts)
    } else {
      pigeonhole(theirs, byte => byte, rest)
    }
  }
}

proof fn digits_are_enough(unsafe: Unsafe, safe: [u8]) {
  require every byte: u8 { safe.has(byte) == is_safe(unsafe, byte) }

  claim safe.size >= 16

  pigeonhole(
    range_list(0, 16),
    value => u8.wrap(if value < 10 { 48 + value } else { 55 + value }),
    safe,
  )
}
