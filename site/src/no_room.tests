// What's kept when the browser's storage has been full for a while.
import test_tabs { open_tab }
import ./driver { go_to, solve_corner, star, tray, verdict }

with test_tabs

const notice = "Your changes couldn't be saved on this device."

test "once there's room a tab saves again, and keeps what another has saved meanwhile" {
  set_time_limit(2m)
  first = open_tab("/")
  first.set_storage_full(true)
  go_to(first, :slab)
  expect first.is_visible(notice)
  first.click("Dismiss")
  first.set_storage_full(false)

  second = open_tab("/")
  go_to(second, :step)
  second.click("Hint")
  second.close()

  go_to(first, :corner)
  solve_corner(first)
  expect not first.is_visible(notice)
  first.reload()
  expect star(first, :corner) == "Built without a hint"
  go_to(first, :step)
  expect tray(first).size == 1
  first.click("Hint")
  expect verdict(first) == "Step built With 2 hints."
}
