import test_tabs { css, open_tab }
import ../reading { points_of, position_of }
import ../world/valley { Valley }

with test_tabs

test "the map names each place and its sound, roughly where it is, with north up" {
  tab = open_tab("/?valley=1")
  tab.click("Set out")
  expect tab.texts(css(".place"))
    == ["Church 3 strokes", "Chapel 2 strokes", "School 5 strokes", "Mill creaks", "Inn a fiddle"]

  village = Valley(1).village
  for place in Place.all {
    site = village.site(place)
    expect position_of(tab, ".place-{place.name}").distance_to(at(site.x, -site.y)) < 14.0
  }

  for i, road in village.roads {
    drawn = points_of(tab, ".verge:nth-of-type({i + 1})")
    expect drawn.size == road.points.size
    expect drawn.all(point => road.distance_to(at(point.x, -point.y)) < 14.0)
  }
}

test "the map's arrow points down the wind, and its caption names where that comes from" {
  tab = open_tab("/?valley=1")
  tab.click("Set out")
  expect Valley(1).wind.bearing.to_degrees() == 270.0
  expect tab.attribute(css(".wind"), "transform") == "rotate(270)"
  expect tab.has_text(css("figcaption"), "you're facing east.")
}
