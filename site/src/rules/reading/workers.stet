// Recognizes what's printed for each of a parallel step's workers, such as
// `Worker 0:  actual time=5.100..698.000 rows=29 loops=1`.

pub fn begins_worker(line: Str) -> Bool { line.cut(' ').0 == "Worker" }

// Something always follows `Worker 0:`, so a line that ends there was broken.
pub fn is_only_label(line: Str) -> Bool { line.words().list() is ["Worker", _] }

// Besides figures, these are the words in a worker's lines on JIT, sorts, caches and buffers.
const vocabulary = """
  actual Inlining Optimization Expressions Deforming true false Generation Deform Emission Total ms
  Sort Method Methods quicksort top-N heapsort external merge sort Average Peak Memory Disk Usage
  Batches Hits Misses Evictions Overflows shared local temp JIT
  """

// Mail puts the rest of a long line at the left margin. Whatever follows the plan stands there too,
// so only their words tell them apart.
pub fn continues_worker(line: Str) -> Bool {
  line.words().list().all(word => is_figure(word) or is_in_vocabulary(word))
}

fn is_figure(word: Str) -> Bool {
  (word.cut('=').1 else word).bytes.first()?.is_digit() == true
}

fn is_in_vocabulary(word: Str) -> Bool {
  bare = word.trim_prefix("(").trim_suffix(",").trim_suffix(":").trim_suffix(")")
  vocabulary.words().list().has(bare)
}
