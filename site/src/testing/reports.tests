// Hand-written reports, which the tests of the rules and of the page share.

pub const small_report = """
  Sort  (cost=9.1..9.2 rows=12 width=8) (actual time=4.100..4.200 rows=900 loops=1)
    ->  Seq Scan on t  (cost=0.0..8.0 rows=12 width=8) (actual time=0.010..3.500 rows=900 loops=1)
  """

pub const untimed_report = "Result  (cost=0.00..0.01 rows=1 width=4) (actual rows=1 loops=1)"

pub const one_scan = """
  Aggregate  (cost=0.00..9.00 rows=1 width=8) (actual time=0.001..1020.000 rows=1 loops=1)
    CTE c
      ->  Seq Scan on orders  (cost=0.00..9.00 rows=1000 width=8) (actual time=0.001..1000.000 rows=1000 loops=1)
    ->  CTE Scan on c  (cost=0.00..9.00 rows=1000 width=8) (actual time=0.001..1010.000 rows=1000 loops=1)
  """

pub const two_scans = """
  Hash Join  (cost=0.00..9.00 rows=1000 width=8) (actual time=0.001..1100.000 rows=1000 loops=1)
    CTE c
      ->  Seq Scan on orders  (cost=0.00..9.00 rows=1000 width=8) (actual time=0.001..1000.000 rows=1000 loops=1)
    ->  CTE Scan on c a  (cost=0.00..9.00 rows=1000 width=8) (actual time=0.001..50.000 rows=1000 loops=1)
    ->  Hash  (cost=0.00..9.00 rows=1000 width=8) (actual time=0.001..1030.000 rows=1000 loops=1)
          ->  CTE Scan on c b  (cost=0.00..9.00 rows=1000 width=8) (actual time=0.001..1010.000 rows=1000 loops=1)
  """

pub const chained_ctes = """
  CTE Scan on b  (cost=0.00..9.00 rows=1000 width=8) (actual time=0.001..950.000 rows=1000 loops=1)
    CTE a
      ->  Seq Scan on orders  (cost=0.00..9.00 rows=10 width=8) (actual time=0.001..300.000 rows=10 loops=1)
    CTE b
      ->  Nested Loop  (cost=0.00..9.00 rows=1000 width=8) (actual time=0.001..900.000 rows=1000 loops=1)
            ->  Seq Scan on shops  (cost=0.00..9.00 rows=100 width=8) (actual time=0.001..10.000 rows=100 loops=1)
            ->  CTE Scan on a  (cost=0.00..9.00 rows=10 width=8) (actual time=0.001..8.000 rows=10 loops=100)
  """

pub const deleting_cte = """
  Limit  (cost=0.00..9.00 rows=10 width=8) (actual time=0.001..1.000 rows=10 loops=1)
    CTE gone
      ->  Delete on orders  (cost=0.00..9.00 rows=100000 width=8) (actual time=0.001..5.000 rows=50 loops=1)
            ->  Seq Scan on orders  (cost=0.00..9.00 rows=100000 width=8) (actual time=0.001..4.000 rows=50 loops=1)
    ->  CTE Scan on gone  (cost=0.00..9.00 rows=100000 width=8) (actual time=0.001..0.900 rows=10 loops=1)
  """

pub const hash_join = """
  Hash Join  (cost=0.00..9.00 rows=100 width=8) (actual time=0.001..900.000 rows=50000 loops=1)
    ->  Seq Scan on orders  (cost=0.00..9.00 rows=1000 width=8) (actual time=0.001..20.000 rows=1000 loops=1)
    ->  Hash  (cost=0.00..9.00 rows=10 width=8) (actual time=0.001..860.000 rows=5000 loops=1)
          ->  Seq Scan on shops  (cost=0.00..9.00 rows=10 width=8) (actual time=0.001..850.000 rows=5000 loops=1)
  """

pub const top_rows = """
  Nested Loop  (cost=0.00..9.00 rows=5000 width=8) (actual time=0.001..30.000 rows=4000 loops=1)
    ->  Seq Scan on shops  (cost=0.00..9.00 rows=1000 width=8) (actual time=0.001..1.000 rows=1000 loops=1)
    ->  Limit  (cost=0.00..9.00 rows=5 width=8) (actual time=0.001..0.020 rows=4 loops=1000)
          ->  Index Scan using orders_shop on orders  (cost=0.00..9.00 rows=500 width=8) (actual time=0.001..0.015 rows=4 loops=1000)
  """

pub const serial_and_parallel = """
  Hash Join  (cost=0.00..9.00 rows=1000 width=8) (actual time=0.001..2600.000 rows=1000 loops=1)
    ->  Seq Scan on orders  (cost=0.00..9.00 rows=1000 width=8) (actual time=0.001..1500.000 rows=1000 loops=1)
    ->  Hash  (cost=0.00..9.00 rows=900 width=8) (actual time=0.001..1001.000 rows=900 loops=1)
          ->  Gather  (cost=0.00..9.00 rows=900 width=8) (actual time=0.001..1000.000 rows=900 loops=1)
                ->  Parallel Seq Scan on shops  (cost=0.00..9.00 rows=300 width=8) (actual time=0.001..990.000 rows=300 loops=3)
  """

pub const five_processes = """
  Gather  (cost=0.00..9.00 rows=1000 width=8) (actual time=0.001..100.000 rows=1000 loops=1)
    Workers Launched: 5
    ->  Nested Loop  (cost=0.00..9.00 rows=200 width=8) (actual time=0.001..38.000 rows=200 loops=5)
          ->  Parallel Seq Scan on shops  (cost=0.00..9.00 rows=200 width=8) (actual time=0.001..4.000 rows=200 loops=5)
          ->  Index Scan using i on orders  (cost=0.00..9.00 rows=1 width=8) (actual time=0.001..0.152 rows=1 loops=1002)
  """

pub const one_reader = """
  Sort  (cost=0.00..9.00 rows=1000 width=8) (actual time=0.001..905.000 rows=1000 loops=1)
    InitPlan 1 (returns $1)
      ->  Aggregate  (cost=0.00..9.00 rows=1 width=8) (actual time=0.001..900.000 rows=1 loops=1)
            ->  Seq Scan on orders  (cost=0.00..9.00 rows=1000 width=8) (actual time=0.001..600.000 rows=1000 loops=1)
    ->  Index Scan using i on shops  (cost=0.00..9.00 rows=1000 width=8) (actual time=0.001..901.000 rows=1000 loops=1)
          Index Cond: (id = $1)
  """

pub const gather_as_reader = """
  Sort  (cost=0.00..9.00 rows=1000 width=8) (actual time=0.001..1410.000 rows=1000 loops=1)
    InitPlan 1
      ->  Seq Scan on limits  (cost=0.00..9.00 rows=1 width=8) (actual time=0.001..400.000 rows=1 loops=1)
    ->  Gather  (cost=0.00..9.00 rows=900 width=8) (actual time=0.001..1405.000 rows=900 loops=1)
          ->  Parallel Seq Scan on orders  (cost=0.00..9.00 rows=300 width=8) (actual time=0.001..1000.000 rows=300 loops=3)
                Filter: (price > (InitPlan 1).col1)
  """

pub const init_plan_and_cte = """
  CTE Scan on c  (cost=0.00..9.00 rows=1000 width=8) (actual time=0.001..1010.000 rows=1000 loops=1)
    Filter: (price > $1)
    CTE c
      ->  Seq Scan on orders  (cost=0.00..9.00 rows=1000 width=8) (actual time=0.001..1000.000 rows=1000 loops=1)
    InitPlan 2 (returns $1)
      ->  Aggregate  (cost=0.00..9.00 rows=1 width=8) (actual time=0.001..1005.000 rows=1 loops=1)
            ->  CTE Scan on c c_1  (cost=0.00..9.00 rows=1000 width=8) (actual time=0.001..1003.000 rows=1000 loops=1)
  """

pub const two_readers = """
  Append  (cost=0.00..9.00 rows=2000 width=8) (actual time=0.001..700.000 rows=2000 loops=1)
    InitPlan 1 (returns $0,$1)
      ->  Seq Scan on limits  (cost=0.00..9.00 rows=1 width=8) (actual time=0.001..500.000 rows=1 loops=1)
    ->  Seq Scan on p1  (cost=0.00..9.00 rows=1000 width=8) (actual time=0.001..300.000 rows=1000 loops=1)
          Filter: (low > $0)
    ->  Seq Scan on p2  (cost=0.00..9.00 rows=1000 width=8) (actual time=0.001..380.000 rows=1000 loops=1)
          Filter: (high < $1)
  """

pub const lost_orders = """
  Sort  (cost=0.00..9.00 rows=3 width=8) (actual time=0.001..901.000 rows=3 loops=1)
    ->  Seq Scan on orders  (cost=0.00..9.00 rows=3 width=8) (actual time=0.001..900.000 rows=3 loops=1)
          Filter: (state = 'lost'::text)
          Rows Removed by Filter: 9000000
  """

pub const filtered_join = """
  Hash Left Join  (cost=0.00..9.00 rows=100 width=8) (actual time=0.001..100.000 rows=100 loops=1)
    Rows Removed by Join Filter: 4000
    Rows Removed by Filter: 1000
    ->  Bitmap Heap Scan on orders  (cost=0.00..9.00 rows=200 width=8) (actual time=0.001..20.000 rows=200 loops=1)
          Rows Removed by Index Recheck: 3000
          Rows Removed by Filter: 1500
          ->  Bitmap Index Scan on i  (cost=0.00..9.00 rows=1700 width=0) (actual time=0.001..2.000 rows=1700 loops=1)
    ->  Hash  (cost=0.00..9.00 rows=900 width=8) (actual time=0.001..71.000 rows=900 loops=1)
          ->  Seq Scan on shops  (cost=0.00..9.00 rows=900 width=8) (actual time=0.001..70.000 rows=900 loops=1)
  """

pub const filtered_partitions = """
  Append  (cost=0.00..9.00 rows=100001 width=8) (actual time=0.001..70.000 rows=100001 loops=1)
    ->  Seq Scan on p1  (cost=0.00..9.00 rows=100000 width=8) (actual time=0.001..60.000 rows=100000 loops=1)
          Rows Removed by Filter: 500000
    ->  Seq Scan on p2  (cost=0.00..9.00 rows=1 width=8) (actual time=0.001..1.000 rows=1 loops=1)
          Rows Removed by Filter: 2000
  """

pub const page_with_total = """
  Limit  (cost=0.00..9.00 rows=20 width=8) (actual time=90.100..90.200 rows=20 loops=1)
    ->  WindowAgg  (cost=0.00..9.00 rows=500000 width=8) (actual time=90.100..90.200 rows=20 loops=1)
          Window: w1 AS ()
          ->  Seq Scan on orders  (cost=0.00..9.00 rows=500000 width=8) (actual time=0.100..89.000 rows=300 loops=1)
  """

pub const unread_cte = """
  Result  (cost=35.50..35.51 rows=1 width=4) (actual time=0.001..0.002 rows=1 loops=1)
    CTE gone
      ->  Delete on t  (cost=0.00..35.50 rows=0 width=0) (actual time=900.000..900.000 rows=0 loops=1)
            ->  Seq Scan on t  (cost=0.00..35.50 rows=5000 width=6) (actual time=0.010..100.000 rows=5000 loops=1)
  Execution Time: 900.200 ms
  """

pub const gathered_scan = """
  Gather  (cost=0.00..9.00 rows=30 width=8) (actual time=0.001..300.000 rows=30 loops=1)
    ->  Parallel Seq Scan on t  (cost=0.00..9.00 rows=10 width=8) (actual time=0.001..290.000 rows=10 loops=3)
  Execution Time: 400.000 ms
  """

pub const lone_scan =
  "Seq Scan on t  (cost=0.00..9.00 rows=5 width=8) (actual time=0.000..12.000 rows=5 loops=1)"

pub const scan_that_waits_twice = """
  Sort  (cost=0.00..9.00 rows=1000 width=8) (actual time=0.000..100.000 rows=1000 loops=1)
    CTE c
      ->  Seq Scan on orders  (cost=0.00..9.00 rows=1000 width=8) (actual time=0.000..40.000 rows=1000 loops=1)
    InitPlan 2 (returns $1)
      ->  Seq Scan on limits  (cost=0.00..9.00 rows=1 width=8) (actual time=0.000..30.000 rows=1 loops=1)
    ->  CTE Scan on c  (cost=0.00..9.00 rows=1000 width=8) (actual time=0.000..60.000 rows=1000 loops=1)
          Filter: (price > $1)
  """
