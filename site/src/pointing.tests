// Steps of the mouse and of a finger, which the page tests share.
import test_tabs { BrowserTab, css }
import ./picture/camera { Point }

// A point of an element, measured from its corner. A step there fails if something else covers it.
pub data Place { target: Text, point: Point }

pub fn on_stage(point: Point) -> Place { Place { target: css(".stage"), point } }

// A point of the window, whether it's the page or a dialog that's on top just now.
pub fn in_window(tab: BrowserTab, point: Point) -> Place {
  target = ["dialog.confirm", "dialog", "html"]
      .map(it => css(it))
      .first_where(it => tab.count(it) > 0)
    else never
  box = tab.bounding_box(target)
  Place { target, point: point - Point { x: box.x, y: box.y } }
}

pub fn move_to(tab: BrowserTab, place: Place) {
  tab.point_at(place.target, place.point.x, place.point.y)
}

// Clicks wherever the mouse is, without moving it.
pub fn click_here(tab: BrowserTab) {
  tab.pointer_down()
  tab.pointer_up()
}

pub fn click_at(tab: BrowserTab, place: Place, by_touch: Bool = false) {
  if by_touch {
    tab.finger_down(place.target, place.point.x, place.point.y)
    tab.finger_up()
  } else {
    move_to(tab, place)
    click_here(tab)
  }
}

// A ring twists the run only when the mouse comes from outside it, and a page that has just opened
// doesn't know where the mouse is. So a test of a hover first puts the mouse here, on the panel.
pub fn move_off_the_rings(tab: BrowserTab) { tab.hover(css(".message")) }
