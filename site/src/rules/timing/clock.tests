// Own times by the clock, and as work.
import ../../samples/samples { Sample }
import ../../testing/analyses { own_times }
import ../../testing/reports { five_processes, serial_and_parallel }

test "by the clock, a parallel scan doesn't outrank a serial one that took longer" {
  expect own_times(serial_and_parallel, :clock) == [99.0, 1500.0, 1.0, 10.0, 990.0]
  expect own_times(serial_and_parallel, :work) == [99.0, 1500.0, 1.0, -1970.0, 2970.0]
}

test "the processes are counted from the loops, and not from the workers that were launched" {
  expect own_times(five_processes, :clock) == [62.0, 3.54, 4.0, 30.46]
  expect own_times(five_processes.replace("loops=1)", "loops=2)"), :clock)
    == [124.0, 7.079, 8.0, 60.921]
}

test "the parallel sample adds up by the clock" {
  expect own_times(Sample.parallel_workers.report, :clock)
    == [0.009, 29.649, 122.43, 166.071, 1021.744, 0.114, 0.101]
}
