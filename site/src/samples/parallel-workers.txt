Limit  (cost=168204.31..168210.14 rows=50 width=48) (actual time=1322.604..1340.118 rows=50 loops=1)
  ->  Gather Merge  (cost=168204.31..308214.10 rows=1200000 width=48) (actual time=1322.602..1340.109 rows=50 loops=1)
        Workers Planned: 2
        Workers Launched: 2
        ->  Sort  (cost=167204.29..168704.29 rows=600000 width=48) (actual time=1310.455..1310.460 rows=41 loops=3)
              Sort Key: t.fare DESC
              Sort Method: top-N heapsort  Memory: 32kB
              ->  Hash Join  (cost=8.96..147272.72 rows=600000 width=48) (actual time=0.402..1188.030 rows=492310 loops=3)
                    Hash Cond: (t.zone_id = z.id)
                    ->  Parallel Seq Scan on trips t  (cost=0.00..145660.00 rows=600000 width=24) (actual time=0.071..1021.744 rows=492310 loops=3)
                          Filter: (distance > '10'::numeric)
                          Rows Removed by Filter: 2174357
                    ->  Hash  (cost=5.65..5.65 rows=265 width=32) (actual time=0.214..0.215 rows=265 loops=3)
                          Buckets: 1024  Batches: 1  Memory Usage: 25kB
                          ->  Seq Scan on zones z  (cost=0.00..5.65 rows=265 width=32) (actual time=0.032..0.101 rows=265 loops=3)
Planning Time: 0.388 ms
Execution Time: 1340.260 ms
