import test_tabs { css, open_tab }
import ../rules/helpers { report_on }
import ../rules/junctions { Junction }
import ../rules/weather { cold_night }
import ../steps { enter, figures, open_plain_wall, paint, set_margin }

with test_tabs

test "a plain wall's figures match a sum by hand" {
  tab = open_plain_wall()
  expect figures(tab) == ["11.7 °C", "10.7 °C", "0 of 60", "60", "39.6 W/m"]
  expect tab.texts(css(".headline > *"))
    == ["No dew, but mold may grow", "No dew forms if the room's humidity is 59% or less."]
  expect tab.is_visible("Others that risk mold (≤ 14.1 °C)")
  expect tab.texts(css(".books span")) == [
    "Settled",
    "Heat enters at 39.602 W/m and leaves at 39.602 W/m. They have to agree within 0.001 W/m.",
  ]
}

test "the damp starts just above the humidity that the page gives" {
  tab = open_plain_wall()
  tab.type("Humidity slider", "59")
  expect figures(tab)[2] == "0 of 60"
  tab.type("Humidity slider", "60")
  expect figures(tab) == ["11.7 °C", "12.0 °C", "60 of 60", "0", "39.6 W/m"]
  expect tab.is_visible("Damp on 60 cells")
  expect tab.count(css(`#built .damp-cells rect[x="37"]`)) == 60
}

test "both pictures mark as many cells as are counted" {
  tab = open_tab("/")
  for junction in ["Corner", "Window", "Balcony", "Timber frame"] {
    tab.click(junction)
    marked = tab.count(css("#built .damp-cells rect"))
    expect marked > 0 and tab.count(css("#thermal .damp-cells rect")) == marked
    expect figures(tab)[2].starts_with("{marked} of ")
  }
}

test "no heat flows between equal airs, and in summer it flows inward" {
  tab = open_plain_wall()
  tab.type("Outdoors slider", "20")
  expect figures(tab) == ["20.0 °C", "10.7 °C", "0 of 60", "0", "0.0 W/m"]
  enter(tab, "Outdoors, °C", "35")
  expect figures(tab) == ["25.0 °C", "10.7 °C", "0 of 60", "0", "23.8 W/m"]
  expect tab.is_visible("Settled") and tab.is_visible("No dew forms however humid the room is.")
}

test "every damp cell of a lopsided junction is marked where it is, and counted" {
  junction = each(Junction.window, Junction.frame)
  report = report_on(junction.as_built(), cold_night)
  tab = open_tab("/")
  tab.click(junction.label)
  expect figures(tab)[2] == "{report.damp.size} of {report.surfaces.size}"
  expect figures(tab)[3] == "{report.moldy().size}"
  for picture in ["#built", "#thermal"] {
    expect tab.count(css("{picture} .moldy-cells rect")) == report.moldy().size
    for cell in report.damp {
      mark = "rect[x='{cell % 60}'][y='{cell / 60}'][width='1'][height='1']"
      expect tab.is_visible(css("{picture} .damp-cells {mark}"))
    }
  }
}

test "every cell is marked even when hundreds are damp" {
  tab = open_plain_wall()
  for column in [42, 46, 50, 54] { paint(tab, "Timber", (column, 0), (column, 59)) }
  tab.type("Humidity slider", "100")
  expect figures(tab)[2] == "300 of 300" and tab.is_visible("Damp on 300 cells")
  expect tab.count(css("#built .damp-cells rect")) == 300
  expect tab.count(css("#thermal .damp-cells rect")) == 300
}

// The finer solver finds 9.3 °C there, and the dew point is 10.7 °C.
test "a window that's lined up to the frame is still damp where the glass meets it" {
  tab = open_tab("/")
  tab.click("Window")
  tab.click("Open Lined up to the frame")
  expect tab.count(css(`#built .damp-cells rect[x="39"][y="25"]`)) == 1
  expect tab.texts(css(".verdict .badge")) != ["Stops the dew"]
}

test "a plain double pane stays dry" {
  tab = open_plain_wall()
  paint(tab, "Room air", (20, 0), (59, 59))
  paint(tab, "Glazing", (20, 0), (20, 59))
  expect figures(tab) == ["15.4 °C", "10.7 °C", "0 of 60", "0", "42.2 W/m"]
  expect tab.is_visible("The wall stays dry")
}

test "the Corner's results go by the margin, and its dew point and heat don't" {
  tab = open_tab("/")
  expect tab.is_visible("No dew forms if the room's humidity is 43% or less.")
  set_margin(tab, "1")
  expect figures(tab) == ["6.1 °C", "10.7 °C", "70 of 70", "0", "52.2 W/m"]
  expect tab.texts(css(".headline > *"))
    == ["Damp on 70 cells", "No dew forms if the room's humidity is 40% or less."]
  expect tab.texts(css(".cold-spot text")) == ["6.1 °C", "6.1 °C"]
  expect tab.count(css(".picture .damp-cells rect")) == 140
  expect tab.is_visible("Others that risk mold (≤ 14.1 °C)")
  set_margin(tab, "0")
  expect figures(tab) == ["7.1 °C", "10.7 °C", "24 of 70", "46", "52.2 W/m"]
}
