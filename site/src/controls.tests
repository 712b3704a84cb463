// The keys that set the pace and switch between the bays.
import test_tabs
import ./helpers { drag, listed, open_at_first_moment }

with test_tabs

test "P and F each choose their own pace, and Play if that's already chosen" {
  set_time_limit(6m)
  tab = open_at_first_moment()
  for (key, pace) in [
    ("p", "Play"), ("p", "Pause"), ("f", "Fast"), ("f", "Play"), ("p", "Pause"), ("f", "Fast"),
    ("p", "Pause"),
  ] {
    tab.press(key)
    expect tab.attribute(pace, "aria-pressed") == "true"
  }
}

test "A shows the bay left alone, but does nothing while there are no works" {
  set_time_limit(6m)
  tab = open_at_first_moment()
  tab.press("a")
  drag(tab, (30.0, 90.0), (40.0, 90.0))
  expect listed(tab) == ["Embankment Year 1"] and not tab.is_visible("The bay left alone")
  tab.press("a")
  expect tab.is_visible("The bay left alone")
}
