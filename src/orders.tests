fn orders_of(letters: Str) -> Text {
  all_of(letters.bytes).map(order => order.utf8_lossy()).join(" ")
}

test orders_of {
  "a"   => "a"
  "abc" => "abc acb bac bca cab cba"
  "aba" => "aba aab baa"
  "aaa" => "aaa"
}

test "six different items have 720 different orders" {
  items = [1, 2, 3, 4, 5, 6]
  orders = all_of(items)
  expect orders.size == 720 and Set.of(orders).size == 720
  expect orders.all(order => order.sorted() == items)
}
