// Terms and lemmas for the steps toward `apply`'s claims. What it promises is in edit_rules.stet.
part of edits

// ## Time order

spec fn is_reordered(before: [Table], after: [Table]) -> Bool {
  after.size == before.size and every at, was in before {
    after[at] == Table { ..was, entries: after[at].entries }
      and is_permutation(after[at].entries, was.entries)
  }
}

proof fn sorting_keeps_tables(wanted: Edit, before: [Table], unsorted: Outline, sorted: Outline) {
  require are_tables_kept(wanted, before, unsorted)
  require is_permutation(sorted.chapters, unsorted.chapters),
    is_reordered(unsorted.tables, sorted.tables)
  claim are_tables_kept(wanted, before, sorted)
}

proof fn sorting_keeps_listed(wanted: Edit, before: [Chapter], unsorted: Outline, sorted: Outline) {
  require is_listed(wanted, before, unsorted)
  require is_permutation(sorted.chapters, unsorted.chapters),
    is_reordered(unsorted.tables, sorted.tables)
  claim is_listed(wanted, before, sorted)
}

// ## Tables

// The table has lost nothing but entries for what isn't in `after`.
spec fn is_pruned(was: Table, now: Table, after: Outline) -> Bool {
  now == Table { ..was, entries: now.entries }
    and every entry in was.entries { now.entries.has(entry) or not after.has_id(entry) }
}

spec fn are_pruned(before: [Table], after: Outline) -> Bool {
  every was in before {
    has_nothing_left(was, after) or any now in after.tables { is_pruned(was, now, after) }
  }
}

// Only entries for what was `removed` or `emptied` are gone, and emptied tables have nothing to
// keep.
spec fn is_unlisted(before: [Table], after: [Table], removed: [Id], emptied: Set<Id>) -> Bool {
  after.size == before.size
    and (every gone in emptied {
      any was in before { was.id == gone }
    })
    and every at, was in before {
      now = after[at]
      now == Table { ..was, entries: now.entries }
        and (every entry in was.entries {
          now.entries.has(entry) or removed.has(entry) or emptied.has(entry)
        })
        and if emptied.has(was.id) {
          now.entries.is_empty() and was.subframes.unrecognized().is_empty()
        }
    }
}

// ## Imports

// Each line that becomes a new chapter has times that `add` would take.
spec fn has_no_new_backward_line(pairing: Pairing) -> Bool {
  every at, line in pairing.lines { pairing.chosen[at] is not none or line.start <= line.end }
}

// `made` has a chapter for each of the first `done` lines, which is the chosen one or else is new.
spec fn is_made_so_far(
  made: Made,
  done: Int,
  pairing: Pairing,
  version: Version,
  taken: Set<Id>,
) -> Bool {
  Pairing { lines, chapters, chosen, .. } = pairing
  made.chapters.size == done
    and done <= lines.size
    and (every id in made.added {
      not taken.has(id) and any now in made.chapters { now.id == id }
    })
    and every at, now in made.chapters {
      (if (every was in chapters { was.is_valid(version) }) { now.is_valid(version) })
        and if chosen[at] is some(position) {
          is_taken_over(lines[at], chapters[position], now)
        } else {
          is_new(lines[at], now) and made.added.has(now.id)
        }
    }
}
