GroupAggregate  (cost=61874.20..61891.70 rows=200 width=44) (actual time=5210.442..6480.905 rows=310 loops=1)
  Group Key: d.model
  CTE alerts
    ->  Index Scan using events_created_at_idx on events  (cost=0.57..912.30 rows=400 width=24) (actual time=0.058..96.310 rows=18400 loops=1)
          Index Cond: (created_at > '2026-11-30 00:00:00+00'::timestamp with time zone)
  ->  Sort  (cost=60961.90..60966.90 rows=2000 width=20) (actual time=5206.118..6102.640 rows=2944000 loops=1)
        Sort Key: d.model
        Sort Method: external merge  Disk: 97960kB
        ->  Hash Join  (cost=1204.05..60852.24 rows=2000 width=20) (actual time=131.870..1488.215 rows=2944000 loops=1)
              Hash Cond: ((r.device_id = d.id) AND (r.site_id = d.site_id))
              ->  Seq Scan on readings r  (cost=0.00..43878.00 rows=2100000 width=20) (actual time=0.020..402.733 rows=2084112 loops=1)
              ->  Hash  (cost=1198.05..1198.05 rows=400 width=28) (actual time=131.402..131.404 rows=18400 loops=1)
                    Buckets: 32768 (originally 1024)  Batches: 1 (originally 1)  Memory Usage: 1371kB
                    ->  CTE Scan on alerts d  (cost=0.00..8.00 rows=400 width=28) (actual time=0.061..112.950 rows=18400 loops=1)
Planning Time: 0.731 ms
Execution Time: 6502.318 ms
