// Which steps an InitPlan's time is taken out of.
import ../../testing/analyses { own_times }
import ../../testing/reports { gather_as_reader, init_plan_and_cte, one_reader, two_readers }
import ./processes { Basis }

test "an InitPlan's time comes out of the step that reads it" {
  (heading, name) = each(("InitPlan 1 (returns $1)", "$1"), ("InitPlan 1", "(InitPlan 1).col1"))
  text = one_reader.replace("InitPlan 1 (returns $1)", heading).replace("id = $1", "id = {name}")
  expect own_times(text, each(Basis.clock, :work)) == [4.0, 300.0, 600.0, 1.0]
}

test "with no reader, it comes out of the step that it's printed under" {
  text = one_reader.replace("id = $1", "id = {each("$10", "'$1'")}")
  expect own_times(text, each(Basis.clock, :work)) == [-896.0, 300.0, 600.0, 901.0]
}

test "a Gather reads it for its workers, and has no room for it if their times are added up" {
  expect own_times(gather_as_reader, :clock) == [5.0, 400.0, 5.0, 1000.0]
  expect own_times(gather_as_reader, :work) == [-395.0, 400.0, -1595.0, 3000.0]
}

test "a CTE comes after the InitPlans, with the room that's left" {
  expect own_times(init_plan_and_cte, :clock) == [5.0, 1000.0, 2.0, 3.0]
}

test "the reader with most room gives first, and none gives more than its room" {
  expect own_times(two_readers, :clock) == [20.0, 500.0, 180.0, 0.0]
  expect own_times(two_readers.replace("..500.", "..750."), :clock) == [-50.0, 750.0, 0.0, 0.0]
  expect own_times(two_readers.replace("..380.", "..300."), :clock) == [100.0, 500.0, 0.0, 100.0]
}
