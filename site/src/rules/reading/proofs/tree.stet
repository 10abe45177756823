// Lemmas for the claims in tree.stet.
part of tree

// What reading `count` lines may do to the steps.
spec fn is_next(before: [Step], after: [Step], lines: [Line], count: Int) -> Bool {
  if not (1 <= count <= lines.size and after.size >= before.size) { return false }
  are_unchanged = every at, was in before {
    identical(after[at], Step { ..was, details: after[at].details, last_line: after[at].last_line })
  }

  if after.size == before.size {
    return are_unchanged and before.size > 0 and count == 1 and not is_step_by_itself(lines[0].text)
  }

  are_unchanged
    and after.size == before.size + 1
    and is_read_from(after[before.size], lines)
    and (before.size == 0 or has_arrow(lines[0]))
    and read_wrapped(lines) returns (_, joined)
    and joined == count
    and every at in 1..count { not has_arrow(lines[at]) }
}

// What reading a line may do to the path.
spec fn is_next_path(
  path: [Ancestor],
  next: [Ancestor],
  before: [Step],
  after: [Step],
  line: Line,
) -> Bool {
  above = path.filter(ancestor => ancestor.indent + 2 <= line.indent)
  if after.size <= before.size {
    return next == path or (may_be_heading(line.text) and next == above)
  }

  next.size == above.size + 1
    and next[..above.size] == above
    and next[above.size].position == before.size
    and next[above.size].indent == line.indent
    and after[before.size].parent == above.last()?.position
}

// What held of the lines before `from` still holds once those up to `to` have been read.
proof fn reading_goes_on(lines: [Line], from: Int, to: Int, before: [Step], after: [Step]) {
  require are_in_order(lines), 0 <= from < to <= lines.size
  require are_read_in_order(before, lines), every done in 0..from { is_kept(lines, done, before) }
  require every step in before { step.first_line < lines[from].number }
  require is_next(before, after, lines[from..], to - from)
  claim are_read_in_order(after, lines)
  claim every done in 0..to { is_kept(lines, done, after) }
  claim every step in after { step.first_line <= lines[to - 1].number }

  prove every at in 0..before.size { after[at].first_line == before[at].first_line }
}

// Once `done` lines have been read, the path has the steps whose branches haven't ended.
spec fn is_path(path: [Ancestor], steps: [Step], lines: [Line], done: Int) -> Bool {
  require 0 <= done <= lines.size

  is_in_order(path)
    and (every ancestor in path { is_open(ancestor, steps, lines) })
    and every at, step in steps {
      (any ancestor in path { ancestor.position == at })
        or (done > 0 and has_ended(step.first_line, lines[done - 1].number, lines))
    }
}

spec fn is_in_order(path: [Ancestor]) -> Bool {
  every later in 0..path.size {
    every earlier in 0..later { path[earlier].position < path[later].position }
  }
}

spec fn is_open(ancestor: Ancestor, steps: [Step], lines: [Line]) -> Bool {
  ancestor.position < steps.size
    and ancestor.indent == indent_of(steps[ancestor.position].first_line, lines)
    and every at in ancestor.position + 1..steps.size {
      indent_of(steps[at].first_line, lines) >= ancestor.indent + 2
    }
}

proof fn nesting_goes_on(
  lines: [Line],
  from: Int,
  to: Int,
  before: [Step],
  after: [Step],
  path: [Ancestor],
  next: [Ancestor],
) {
  require are_in_order(lines), 0 <= from < to <= lines.size
  require every step in before { step.first_line < lines[from].number }
  require are_nested(before, lines), is_path(path, before, lines, from)
  require is_next(before, after, lines[from..], to - from),
    is_next_path(path, next, before, after, lines[from])
  claim are_nested(after, lines)
  claim is_path(next, after, lines, to)

  line = lines[from]
  above = path.filter(ancestor => ancestor.indent + 2 <= line.indent)

  prove is_in_order(above)

  // A step or a heading ends the branch of each step that it takes off the path.
  prove if has_arrow(line) or may_be_heading(line.text) {
    every at, step in before {
      (any ancestor in above { ancestor.position == at })
        or has_ended(step.first_line, line.number, lines)
    }
  }
}
