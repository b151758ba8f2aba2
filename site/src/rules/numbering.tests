expect List.filled_by(6, number => carried(number, 2)) == [0, 1, 2, 3, 0, 1]
expect carried(23, 4) == 7 and carried(23, none) == 23

test "each method's largest safe window, for 1 to 4 bits" {
  (method, sizes) = each((Method.go_back_n, [1, 3, 7, 15]), (Method.selective_repeat, [1, 2, 4, 8]))
  expect List.filled_by(4, index => largest_safe_window(method, index + 1)) == sizes
}

test "a window is safe up to that size, and always with unlimited numbers" {
  settings = Settings { method: :go_back_n, window: 3, timeout: 10, bits: 2 }
  expect is_safe(settings)
  expect not is_safe(Settings { ..settings, window: 4 })
  expect not is_safe(Settings { ..settings, method: :selective_repeat })
  expect is_safe(Settings { ..settings, window: 8, bits: none })
}
