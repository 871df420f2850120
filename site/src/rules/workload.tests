import ./resources { Resources }

const web = Service { id: 1, name: "web", copies: 5, need: Resources { cpu: 500, memory: 750 } }

test "a rolling update rounds its extra copies up" {
  expect web.extra_copies(0) == 0
  expect web.extra_copies(1) == 1
  expect web.extra_copies(20) == 1
  expect web.extra_copies(25) == 2
  expect web.extra_copies(100) == 5
}

test "a service that's updated in place has no extra copies" {
  all = replicas([web, Service { ..web, id: 2, copies: 2, surges: false }], 25)
  expect all.map(it => it.service) == [0, 0, 0, 0, 0, 0, 0, 1, 1]
  expect all.filter(it => it.is_extra).map(it => it.service) == [0, 0]
}

test "the most that can stay up is the copies less a zone's share, rounded up" {
  four = Service { ..web, copies: 4, must_stay_up: 3 }
  expect [1, 2, 3, 4, 5].map(zones => four.most_staying(zones)) == [0, 2, 2, 3, 3]
  expect four.kept_up(3) == 2 and Service { ..four, must_stay_up: 1 }.kept_up(3) == 1
}
