import ./changes
import ./examples { Example }

test "a link reads back as the same inputs" (example: Example, name: Text) {
  var sent = example.inputs()
  changes.apply(edit sent, :service(0, :name(name)))
  expect read_fragment(fragment_for(sent)) == :found(sent)
}

test "a link that's cut short, or that breaks a limit, is damaged" {
  shop = Example.shop.inputs()
  expect read_fragment(fragment_for(shop)[..100]) == :damaged
  expect read_fragment("results") == :nothing

  (good, bad) = each(
    (`"copies":6`, `"copies":501`),
    (`"id":1`, `"id":0`),
    (`"zones":3`, `"zones":0`),
    (`"must_stay_up":0`, `"must_stay_up":501`),
    (`"cpu":500`, `"cpu":0`),
  )
  expect read_fragment(prefix + codec.base64_url(json.encode(shop).replace(good, bad))) == :damaged
}
