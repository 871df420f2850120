import test_tabs { css }
import ../helpers { cost_shown, count_shown, lose, open_four_services, stayed_up, steps_shown }

with test_tabs

test "with no setting on, a service that has no copy left is marked, but it's still resilient" {
  tab = open_four_services()
  expect count_shown(tab) == ["3 machines"] and cost_shown(tab) == "$1,680"
  expect steps_shown(tab) == ["2", "2", "2", "2", "3"]
  expect tab.texts(css(".resilience"))
    == ["Resilient: every copy fits with any one of the 3 zones down"]
  expect stayed_up(tab).is_empty()

  lose(tab, "A")
  expect stayed_up(tab)
    == ["0 of 3 etcd all down", "0 of 3 postgres all down", "1 of 6 api", "2 of 3 ingress"]
  expect tab.count(css(".stayed-up .marked")) == 2
  lose(tab, "C")
  expect stayed_up(tab) == ["3 of 3 etcd", "3 of 3 postgres", "6 of 6 api", "3 of 3 ingress"]
}
