// A button that scrolls the page or closes a dialog can leave the patch under the pointer.
import test_tabs { wait }
import ./learner { saved_in, step_back_with }

with test_tabs

test "a double click on Next wall doesn't mark the new wall" {
  tab = step_back_with(_ => (0, 0))
  tab.click("Your tip and next wall")
  wait(2s)
  _ = tab.bounding_box("Next wall")  // This asks for a browser that has a layout.
  tab.double_click("Next wall")
  expect saved_in(tab).wall_number == 2 and saved_in(tab).marks == []
}
