Sort  (cost=9712.44..9712.47 rows=12 width=40) (actual time=2851.768..2851.771 rows=14 loops=1)
  Sort Key: (sum(i.price)) DESC
  Sort Method: quicksort  Memory: 25kB
  ->  HashAggregate  (cost=9712.07..9712.22 rows=12 width=40) (actual time=2851.712..2851.730 rows=14 loops=1)
        Group Key: p.category
        Batches: 1  Memory Usage: 24kB
        ->  Hash Join  (cost=781.86..9711.13 rows=188 width=14) (actual time=10.204..2779.406 rows=183204 loops=1)
              Hash Cond: (i.product_id = p.id)
              ->  Nested Loop  (cost=0.86..8929.64 rows=188 width=10) (actual time=0.291..2701.950 rows=183204 loops=1)
                    ->  Nested Loop  (cost=0.43..8887.20 rows=47 width=8) (actual time=0.212..698.112 rows=45801 loops=1)
                          ->  Seq Scan on customers c  (cost=0.00..8667.00 rows=6 width=8) (actual time=0.094..212.480 rows=5089 loops=1)
                                Filter: ((city = 'Lyon'::text) AND (region = 'Rhone'::text) AND (country = 'FR'::text))
                                Rows Removed by Filter: 294911
                          ->  Index Scan using orders_customer_id_idx on orders o  (cost=0.43..36.62 rows=8 width=16) (actual time=0.018..0.094 rows=9 loops=5089)
                                Index Cond: (customer_id = c.id)
                    ->  Index Scan using order_items_order_id_idx on order_items i  (cost=0.43..0.86 rows=4 width=18) (actual time=0.031..0.043 rows=4 loops=45801)
                          Index Cond: (order_id = o.id)
              ->  Hash  (cost=481.00..481.00 rows=24000 width=12) (actual time=9.869..9.870 rows=24000 loops=1)
                    Buckets: 32768  Batches: 1  Memory Usage: 1335kB
                    ->  Seq Scan on products p  (cost=0.00..481.00 rows=24000 width=12) (actual time=0.011..4.212 rows=24000 loops=1)
Planning Time: 1.284 ms
Execution Time: 2852.096 ms
