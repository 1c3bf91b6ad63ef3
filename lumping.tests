import ./helpers { network_of, printed, sum_of }

// Figure 0 is in both sums. The first has one blank of its own, and the second has two.
fn two_sums() -> Network {
  network_of(printed(["", "", "10", "", "", "14"]), [sum_of(2, [0, 1]), sum_of(5, [0, 3, 4])])
}

test "only sums with counts are lumped, and a sum's lone blank is left out" {
  var network = two_sums()
  blanks = Set<Size>.of([0, 1, 3, 4])
  expect for_sums(network, network.everything(), blanks).is_empty()
  network.mark_count(0)
  expect for_sums(network, network.everything(), blanks).keys().sorted() == [2, 3, 4, 5]
}
