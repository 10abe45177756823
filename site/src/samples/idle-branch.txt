Sort  (cost=412880.15..413100.15 rows=88000 width=72) (actual time=941.377..941.380 rows=0 loops=1)
  Sort Key: j.due_at
  Sort Method: quicksort  Memory: 25kB
  ->  Hash Left Join  (cost=298114.00..402043.51 rows=88000 width=72) (actual time=941.352..941.354 rows=0 loops=1)
        Hash Cond: (j.id = a.job_id)
        ->  Seq Scan on jobs j  (cost=0.00..71250.00 rows=41000 width=32) (actual time=941.349..941.350 rows=0 loops=1)
              Filter: (state = 'stuck'::text)
              Rows Removed by Filter: 2600000
        ->  Hash  (cost=184364.00..184364.00 rows=5600000 width=48) (never executed)
              ->  Hash Join  (cost=31.00..184364.00 rows=5600000 width=48) (never executed)
                    Hash Cond: (a.worker_id = w.id)
                    ->  Seq Scan on attempts a  (cost=0.00..107333.00 rows=5600000 width=24) (never executed)
                    ->  Hash  (cost=21.00..21.00 rows=800 width=32) (never executed)
                          ->  Seq Scan on workers w  (cost=0.00..21.00 rows=800 width=32) (never executed)
Planning Time: 0.512 ms
Execution Time: 941.466 ms
