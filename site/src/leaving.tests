// Saving an experiment, opening one, and starting a new bay.
import test_tabs { css, open_tab, role, wait }
import ./helpers {
  arrive, catch_up_to, choose_file, drag, draw_the_cut, draw_walls, figures, ground_at, hold, homes,
  leave_for_new_bay, listed, lost, marsh, on_the_bed, open_at_first_moment, open_map,
  play_the_wall_and_the_cut, play_to, point_at, saved, send_barge, year_shown,
}

with test_tabs

test "a new bay asks first once something has been built, as does a reload that would lose it" {
  set_time_limit(15m)
  tab = open_map()
  tab.click("Pause")
  first_marsh = marsh(tab)
  tab.click("New bay")
  wait(100ms)
  expect marsh(tab) != first_marsh

  drag(tab, (120.0, 87.0), (145.0, 87.0))
  wait(100ms)
  tab.click("New bay")
  wait(100ms)
  expect tab.is_visible("Leave this bay?")
  tab.click("Stay")
  expect ground_at(tab, 125.0, 87.0) == "Embankment"

  warning = "This browser can’t keep your works. Save them as a file."
  expect not tab.is_visible(warning)
  tab.set_storage_full(true)
  drag(tab, (120.0, 97.0), (145.0, 97.0))
  wait(100ms)
  expect tab.is_visible(warning)
  tab.reload()
  expect tab.browser_messages() == ["Leave site?"]
}

test "holding Enter on the new bay's button doesn't answer its question" {
  set_time_limit(6m)
  tab = open_at_first_moment()
  draw_walls(tab, 2)
  tab.focus("New bay")
  hold(tab, ["enter"], 9)
  expect listed(tab).size == 2
}

test "the bay after the last is Bay 0" {
  set_time_limit(6m)
  tab = open_at_first_moment()
  choose_file(tab, "last.json", `{"bay":4294967295,"moment":150,"works":[]}`)
  expect tab.is_visible("Bay 4294967295") and homes(tab) == "63 homes" and marsh(tab) == "1,651 ha"
  tab.click("New bay")
  wait(100ms)
  expect tab.is_visible("Bay 0") and homes(tab) == "60 homes" and marsh(tab) == "1,701 ha"
}

test "an experiment comes back from a reload or its file, and any other file is refused" {
  set_time_limit(20m)
  tab = play_the_wall_and_the_cut()
  (after_the_cut, both) = (figures(tab), listed(tab))
  expect both == ["Embankment Year 1", "Cut Year 3"] and marsh(tab) == "1,209 ha vs 2,018"
  tab.reload()
  arrive(tab)
  expect tab.browser_messages().is_empty() and figures(tab) == after_the_cut and listed(tab) == both

  file = saved(tab)
  expect tab.downloads()[0].name == "bay-1-year-6.json"
  wrong: List<List<u8>> = [[], "It was a muddy river.".bytes, file[..file.size / 2], [255, 254]]
  for k, contents in wrong {
    wait(20s)
    expect tab.count(css(".toast")) == 0
    choose_file(tab, "wrong-{k}.json", contents)
    expect tab.has_text(css(".toast"), "That file isn’t a saved experiment")
    expect tab.count(role(:dialog)) == 0 and figures(tab) == after_the_cut and listed(tab) == both
  }

  wait(20s)
  leave_for_new_bay(tab)
  expect tab.is_visible("Bay 2")
  tab.click("Play")
  draw_the_cut(tab)
  choose_file(tab, "first.json", file)
  tab.click("Stay")
  expect listed(tab) == ["Cut Year 1"] and tab.is_visible("Bay 2")

  choose_file(tab, "second.json", file)
  tab.click("Leave")
  arrive(tab)
  expect tab.is_visible("Bay 1") and figures(tab) == after_the_cut and listed(tab) == both
  tab.click("Undo")
  expect listed(tab) == ["Embankment Year 1"]
}

test "a wall that's drawn slowly in play, into a new year, is one work, and the same in another browser" {
  set_time_limit(10m)
  tab = open_at_first_moment()
  tab.click("Fast")
  wait(400ms)
  point_at(tab, 30.0, 40.0)
  at_the_press = tab.texts(css(".calendar, .budget"))
  tab.pointer_down()
  for k in 1..=20 {
    wait(50ms)
    point_at(tab, 30.0 + F64(k) * 5.1, 40.0 + (F64(k) * 0.9).sin() * 9.0)
  }

  tab.pointer_up()
  wait(300ms)
  tab.click("Pause")
  expect year_shown(tab) == "Year 2" and listed(tab) == ["Embankment Year 1"]

  other = open_tab("/", browser: "teacher")
  choose_file(other, "handed-in.json", saved(tab))
  arrive(other)
  expect figures(other) == figures(tab) and listed(other) == ["Embankment Year 1"]

  tab.press("ctrl+z")
  arrive(tab)
  expect listed(tab).is_empty() and tab.texts(css(".calendar, .budget")) == at_the_press
}

test "a wall, a cut and a barge in Bay 2 give the same figures from their file" {
  set_time_limit(20m)
  tab = open_at_first_moment()
  tab.click("New bay")
  wait(100ms)
  drag(tab, (70.0, 30.0), (70.0, 50.0))
  play_to(tab, 3)
  tab.click("Cut")
  drag(tab, (80.0, 17.0), (106.0, 24.0))
  play_to(tab, 8)
  send_barge(tab, 51.5, 78.0)
  rows: List<Text> = ["Embankment Year 1", "Cut Year 3", "Barge 41,427,324 L, short Year 8"]
  expect tab.is_visible("Bay 2") and listed(tab) == rows
  play_to(tab, 10)
  expect homes(tab) == "66 homes vs 64" and marsh(tab) == "2,387 ha vs 2,446"
  expect on_the_bed(tab) == "55,533,733,724 L" and lost(tab) == "89,659,552 L"

  other = open_tab("/", browser: "teacher")
  choose_file(other, "bay-2.json", saved(tab))
  catch_up_to(other, 10)
  expect figures(other) == figures(tab) and listed(other) == rows
}
