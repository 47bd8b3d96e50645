import test_tabs { css }
import ../steps { enter, figures, hold, open_plain_wall, point, shape_of }

with test_tabs

test "a wall can be painted, undone and redone with the keys alone" {
  tab = open_plain_wall()
  tab.focus(css("#built"))
  for key in ["6", "space", "shift+right", "left", "down", "space"] { tab.press(key) }
  expect shape_of(tab, "steel") == "M30 30H35v1H30zM30 31H35v1H30z"
  tab.press("ctrl+z")
  expect shape_of(tab, "steel") == ""
  tab.press("ctrl+shift+z")
  expect shape_of(tab, "steel") == "M30 30H35v1H30zM30 31H35v1H30z"
}

test "a stroke by the keys is dropped if the focus leaves" {
  tab = open_plain_wall()
  tab.press_in(css("#built"), "space")
  expect shape_of(tab, "insulation") == "M30 30H31v1H30z"
  tab.focus("Indoors, °C")
  expect shape_of(tab, "insulation") == ""
}

test "Escape or Undo in the middle of a drag drops just that stroke" {
  tab = open_plain_wall()
  hold(tab, (1, 1), (2, 1))
  tab.pointer_up()
  for key in ["escape", "ctrl+z"] {
    hold(tab, (5, 5), (9, 9))
    tab.press(key)
    point(tab, 12, 12)
    tab.pointer_up()
    expect shape_of(tab, "insulation") == "M1 1H3v1H1z"
  }
}

test "a digit that's typed in a field doesn't change the material" {
  tab = open_plain_wall()
  tab.type("Indoors, °C", "21")
  expect tab.texts(css(".materials [aria-pressed=true]")) == ["Insulation"]
}

test "the keys can fill the brick with steel, which no dry room saves in the harshest weather" {
  tab = open_plain_wall()
  tab.focus(css("#built"))
  for key in ["f", "6", "enter", "enter"] { tab.press(key) }
  expect shape_of(tab, "brick") == "" and shape_of(tab, "steel").starts_with("M20 0H38")
  expect figures(tab)[0] == "−1.0 °C" and figures(tab)[4] == "100.9 W/m"
  enter(tab, "Indoors, °C", "50")
  enter(tab, "Outdoors, °C", "-50")
  expect figures(tab)[0] == "−34.1 °C"
  expect tab.texts(css(".headline p")) == ["Dew forms however dry the room is."]
}
