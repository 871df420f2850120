import ./resources { Resources }

const web = Service { id: 1, name: "web", copies: 5, need: Resources { cpu: 500, memory: 750 } }

test "a rolling update rounds its extra copies up" {
  expect web.extra_copies(0) == 0
  expect web.extra_copies(1) == 1
  expect web.extra_copies(20) == 1
  expect web.extra_copies(25) == 2
  expect web.extra_copies(100) == 5
}

test "a service that's updated in place has no extra copies" {
  all = replicas([web, Service { ..web, id: 2, copies: 2, surges: false }], 25)
  expect all.map(it => it.service) == [0, 0, 0, 0, 0, 0, 0, 1, 1]
  expect all.filter(it => it.is_extra).map(it => it.service) == [0, 0]
}
