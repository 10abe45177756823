// Lemmas for the claims about where errors come from.
part of estimates

// Steps that include all their own sources include everything that reaches them.
proof fn all_are_reached(
  assessments: [Assessment],
  reached: Set<Size>,
  from: Size,
  to: Size,
  hops: Int,
) {
  require to < assessments.size, reaches_within(assessments, from, to, hops)
  require every source in assessments[to].sources { reached.has(source) }
  require every step in reached {
    step < assessments.size and every source in assessments[step].sources { reached.has(source) }
  }

  claim reached.has(from)
  decreases hops

  prove every next in 0..assessments.size {
    if reaches_within(assessments, next, to, hops - 1) { reached.has(next) }
  } by {
    all_are_reached(assessments, reached, next, to, hops - 1)
  }
}

proof fn sources_reach(assessments: [Assessment], next: Size, to: Size) {
  require next < assessments.size, next == to or reaches(assessments, next, to)
  claim every from in assessments[next].sources { reaches(assessments, from, to) } by {
    if next == to {
      reaches_after(assessments, from, to, Hops { count: 1 })
    } else {
      prove every hops: Hops {
        if reaches_within(assessments, next, to, hops.count) { reaches(assessments, from, to) }
      } by {
        reaches_after(assessments, from, to, Hops { count: hops.count + 1 })
      }
    }
  }
}

proof fn reaches_after(assessments: [Assessment], from: Size, to: Size, hops: Hops) {
  require reaches_within(assessments, from, to, hops.count)
  claim reaches(assessments, from, to)
}
