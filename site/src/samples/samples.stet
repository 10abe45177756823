// Made-up reports in PostgreSQL's layout, each of which shows something different.

const runaway_loop: Str = embed "runaway-loop.txt"
const two_bad_guesses: Str = embed "two-bad-guesses.txt"
const idle_branch: Str = embed "idle-branch.txt"
const parallel_workers: Str = embed "parallel-workers.txt"

pub table Sample   | label: Str         | report: Str {
  runaway_loop     | "Runaway loop"     | runaway_loop
  two_bad_guesses  | "Two bad guesses"  | two_bad_guesses
  idle_branch      | "Idle branch"      | idle_branch
  parallel_workers | "Parallel workers" | parallel_workers
}
