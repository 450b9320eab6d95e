import test_tabs
import ./driving { await_settling, numbers, open_example, open_page, progress }

with test_tabs

test "the first screen settles by itself" {
  tab = open_page()
  expect numbers(tab, "G1 G11 G12") == ["100", "0.0", "0"]
  await_settling(tab)
  expect numbers(tab, "G1 G11 U11 G12") == ["100", "16.7", "10.5", "0"]
  expect progress(tab).starts_with("Settled after ")
}

test "every example opens with its lesson, at the cell that it's about" {
  set_time_limit(120s)
  scene = each(Scene.lightning, :small, :plates, :cage, :needles, :walls)
  tab = open_example(scene.title)
  expect tab.is_visible(lesson(scene)) and tab.value("Selected cells") == scene.focus
  expect progress(tab).starts_with("Settled after ")
}

test "no run of clicks, keys and reloads makes the page panic" {
  set_time_limit(120s)
  open_example("Small enough to check").run_random_steps(80)
}
