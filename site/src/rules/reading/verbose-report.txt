Finalize Aggregate  (cost=212000.21..212000.22 rows=1 width=8) (actual time=899.990..900.000 rows=1 loops=1)
  Output: count(*)
  ->  Gather  (cost=212000.00..212000.21 rows=2 width=8) (actual time=890.000..899.000 rows=3 loops=1)
        Output: (PARTIAL count(*))
        Workers Planned: 2
        Workers Launched: 2
        ->  Partial Aggregate  (cost=211000.00..211000.01 rows=1 width=8) (actual time=879.990..880.000 rows=1 loops=3)
              Output: PARTIAL count(*)
              Worker 0:  actual time=875.100..875.101 rows=1 loops=1
                JIT:
                  Functions: 4
                  Options: Inlining false, Optimization false, Expressions true, Deforming true
                  Timing: Generation 0.400 ms, Inlining 0.000 ms, Optimization 0.300 ms, Emission 4.100 ms, Total 4.800 ms
              Worker 1:  actual time=876.200..876.201 rows=1 loops=1
                JIT:
                  Functions: 4
                  Options: Inlining false, Optimization false, Expressions true, Deforming true
                  Timing: Generation 0.500 ms, Inlining 0.000 ms, Optimization 0.300 ms, Emission 4.200 ms, Total 5.000 ms
              ->  Parallel Seq Scan on public.trips  (cost=0.00..210995.00 rows=2000 width=0) (actual time=5.000..700.000 rows=3000000 loops=3)
                    Filter: (trips.state = 'done'::text)
                    Worker 0:  actual time=5.100..698.000 rows=2900000 loops=1
                    Worker 1:  actual time=5.200..699.000 rows=2950000 loops=1
Planning Time: 0.100 ms
JIT:
  Functions: 14
  Options: Inlining false, Optimization false, Expressions true, Deforming true
  Timing: Generation 1.500 ms, Inlining 0.000 ms, Optimization 0.900 ms, Emission 12.600 ms, Total 15.000 ms
Execution Time: 901.000 ms
