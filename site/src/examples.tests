import ./comparison { row_for }
import ./rules/quotes { Quote }

fn row_of(example: Example) -> comparison.SizeRow {
  inputs = example.inputs()
  row_for(Quote(inputs.catalog.offer(inputs.model), inputs.requirements))
}

test "every example fits on its own size of machine" {
  expect row_of(each(Example.all)).machines is not none
}

test "the examples strand what their titles say" {
  expect (row_of(:encoding).stranded_memory else 0) > 100_000
    and row_of(:encoding).stranded_cpu == 0
  expect (row_of(:caching).stranded_cpu else 0) > 10_000 and row_of(:caching).stranded_memory == 0
}

test "the examples have the counts and costs that their readers were given" {
  rows = [Example.shop, :encoding, :caching, :halves, :platform].map(row_of)
  expect rows.filter_map(it => it.machines) == [12, 11, 8, 11, 23]
  expect rows.filter_map(it => it.cost) == [3360_00, 6160_00, 2240_00, 3080_00, 12_880_00]
}
