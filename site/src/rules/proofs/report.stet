// Lemmas for the claims in report.stet.
part of report

proof fn reading_goes_on(lines: [Line], from: Int, to: Int, before: [Step], after: [Step]) {
  require are_in_order(lines), 0 <= from < to <= lines.size
  require are_read_in_order(before, lines), every done in 0..from { is_kept(lines, done, before) }
  require every step in before { step.first_line < lines[from].number }
  require is_next(before, after, lines[from..], to - from)
  claim are_read_in_order(after, lines)
  claim every done in 0..to { is_kept(lines, done, after) }
  claim every step in after { step.first_line <= lines[to - 1].number }

  prove every at in 0..before.size { after[at].first_line == before[at].first_line }
  prove every line in lines {
    if begins_one_of(before, line) { begins_one_of(after, line) }
  }

  prove if after.size > before.size {
    after[before.size].first_line == lines[from].number and begins_one_of(after, lines[from])
  }
}
