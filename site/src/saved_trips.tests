// Trips that earlier releases saved, word for word.
import test_tabs { BrowserTab, css, open_tab }
import ./steps { coupon_field, coupon_lines, go_to, totals }

with test_tabs

fn opening(saved: Str) -> BrowserTab {
  tab = open_tab("/")
  tab.store(:local, "picklist", saved)
  tab.reload()
  tab
}

// The last release without prices wrote this.
const earlier_trip = `{"trip":{"store":{"products":[{"id":54,"name":"Limes","nicknames":[],"aisle":"Produce","size":{"number":6000,"unit":"piece"},"counting":"pieces"}],"aisles":["Produce"],"next_id":55},"customers":[{"id":12,"name":"Cy","messages":[{"id":13,"text":"3 limes"}],"answers":[]}],"sold_out":[],"next_id":14},"cart":{"counts":[]},"packed":[[12,{"counts":[[54,"3"]]}]],"is_sample":false}`

test "a trip that was saved before there were prices opens as it was, with none" {
  tab = opening(earlier_trip)
  go_to(tab, "Bags")
  expect tab.texts(css(".tally")) == ["Ready"]
  go_to(tab, "Bills")
  expect tab.texts(css(".cost")) == ["needs a price"] and totals(tab) == ["$0.00 so far"]
}

// The last release without coupons wrote this.
const earlier_payment = `{"trip":{"store":{"products":[{"id":54,"name":"Limes","nicknames":[],"aisle":"Produce","size":{"number":6000,"unit":"piece"},"counting":"pieces"}],"aisles":["Produce"],"tags":[[54,{"price":0.35,"per":"package","is_taxed":false}]],"next_id":55},"customers":[{"id":12,"name":"Cy","messages":[{"id":13,"text":"3 limes"}],"answers":[]}],"sold_out":[],"next_id":14},"cart":{"counts":[]},"packed":[],"ledger":{"rates":{"tax":0.000,"flat_fee":5.00,"fee_on_goods":0.000},"accounts":[[12,{"weights":[],"payment":{"amount":"605","tax":"0","lines":[{"name":"Limes","count":"3","cents":"105"}]}}]]},"is_sample":false}`

test "a trip that was saved before there were coupons opens with none, and still paid" {
  tab = opening(earlier_payment)
  go_to(tab, "Bills")
  expect tab.value(coupon_field) == "" and coupon_lines(tab).is_empty()
  expect tab.texts(css(".standing")) == ["$6.05 paid."] and tab.is_checked("Paid by Cy")
}

// An answer is found by its words and their place, so this fails if a phrase comes to be quoted in
// another way. It has a count, an applied condition, an "on top" and an item that was taken off.
const answered_trip = `{"trip":{"store":{"products":[{"id":54,"name":"Limes","nicknames":[],"aisle":"Produce","size":{"number":6000,"unit":"piece"},"counting":"pieces"},{"id":55,"name":"Lemons","nicknames":[],"aisle":"Produce","size":{"number":6000,"unit":"piece"},"counting":"pieces"},{"id":56,"name":"Peaches","nicknames":[],"aisle":"Produce","size":{"number":6000,"unit":"piece"},"counting":"pieces"}],"aisles":["Produce"],"tags":[[54,{"price":0.35,"per":"package","is_taxed":false}],[55,{"price":0.50,"per":"package","is_taxed":false}],[56,{"price":1.00,"per":"package","is_taxed":false}]],"next_id":57},"customers":[{"id":12,"name":"Cy","messages":[{"id":13,"text":"6 limes, 4 lemons, a few peaches"},{"id":14,"text":"2 more limes, not organic"},{"id":15,"text":"only if they're on sale"},{"id":16,"text":"lemons x5"},{"id":17,"text":"1 mango. Never mind, 1 more lime"}],"answers":[{"quote":{"message":13,"start":19,"words":"a few peaches"},"packages":{"product":56,"count":3},"is_left_off":false,"left_off_names":[]},{"quote":{"message":14,"start":0,"words":"2 more limes, not organic\nonly if they're on sale"},"placement":{"adds":{"message":13,"start":0,"words":"6 limes"}},"is_left_off":false,"left_off_names":[]},{"quote":{"message":16,"start":0,"words":"lemons x5"},"placement":"on_top","is_left_off":false,"left_off_names":[]},{"quote":{"message":17,"start":9,"words":"Never mind"},"is_left_off":true,"left_off_names":["mango"]}]}],"sold_out":[],"next_id":18},"cart":{"counts":[[54,"9"]]},"packed":[[12,{"counts":[[55,"9"]]}]],"ledger":{"rates":{"tax":0.000,"flat_fee":0.00,"fee_on_goods":0.000},"coupon":{"amount":0.00,"shares":[]},"accounts":[[12,{"weights":[],"payment":{"amount":"1065","coupon":"0","tax":"0","lines":[{"name":"Limes","count":"9","cents":"315"},{"name":"Lemons","count":"9","cents":"450"},{"name":"Peaches","count":"3","cents":"300"}]}}]]},"is_sample":false}`

test "a saved trip opens with its answers, ticks and payment in force" {
  tab = opening(answered_trip)
  go_to(tab, "Walk")
  expect tab.texts(css(".total")) == ["9 loose", "9 loose", "3 loose"]
  expect tab.is_checked("Picked Limes") and tab.count(css(".pending")) == 0
  go_to(tab, "Bags")
  expect tab.is_checked("Packed Lemons for Cy")
  go_to(tab, "Bills")
  expect tab.texts(css(".standing")) == ["$10.65 paid."] and tab.is_checked("Paid by Cy")
}
