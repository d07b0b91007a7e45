import ./samples { compared, scored }
import ./score { exactly }

test "totals get more decimals when two would otherwise look tied" {
  chain = compared(4, [(0, 1, times(9)), (1, 2, times(9)), (2, 3, times(9))])
  five = exactly(5)
  decision = scored(chain, [[five], [five, five, five, exactly(6)], [five]])
  :ranked(ranked) = Analysis.of(decision).outcome else panic("it should have a ranking")
  expect ranking_rows(decision, ranked).map(row => "{row.place} {row.name} {row.total}")
    == ["1 D1 5.001", "=2 D0 5.000", "=2 D2 5.000"]
}
