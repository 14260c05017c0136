// Makes several cuts from the keyboard, and takes some of them out again.
import ./driver { Driver }

test "a tripped breaker stays tripped through a later cut" {
  var driver = Driver.new()
  text = driver.cut(["A3", "pdu-3b"])
  expect text.contains("3 dark, 0 on one cord, 1 overload · cut A3, pdu-3b")
  expect text.contains("└ B3            TRIP") and text.contains("UPS B    2025/12000")
  expect text.contains("DARK: gpu-1, gpu-2 (") and text.contains("console DARK")
}
