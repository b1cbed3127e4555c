// Steps and questions that the page tests share.
import json
import test_tabs { BrowserTab, TestColor, css, open_blank_tab, open_tab, wait }
import ./picture/camera { Angle, Camera, Point, Room, first_angle }
import ./picture/rings { ring_cells }
import ./picture/space { Vector }
import ./rules/cavity { Cavity }
import ./rules/clefts { Cleft }
import ./rules/progress { Attempt, Progress }

// The Nook has two floors of four cells, a throat and a mouth. After its tail, the runs go south,
// east and up to a fork. Going east from there wins, and going north and then east seals the
// throat.
pub const to_the_fork = "up left up right right up"
pub const fork_to_the_win = "up right right up right right up up"
pub const fork_to_a_pocket = "right up up"

// Games to resume. The first two are at a warning.
pub const at_a_pocket = Attempt { cleft: :level(:nook), moves: [:south, :east, :up, :north, :east] }
pub const at_a_dead_end = Attempt { cleft: :level(:dip), moves: [:west, :north, :east] }
pub const in_a_wild_cleft = Attempt { cleft: :wild(:snug, 8), moves: [:east, :south, :up] }

// Drawing is what takes the time in these tests, so this tab has few frames.
pub fn open_game() -> BrowserTab {
  tab = open_tab("/")
  tab.set_frame_rate(4)
  tab
}

pub fn open_game_by_touch() -> BrowserTab {
  tab = open_blank_tab()
  tab.add_touch_screen()
  tab.visit("/")
  tab.set_frame_rate(4)
  tab
}

pub fn message(tab: BrowserTab) -> Text { tab.texts(css(".message")).join("") }

pub fn press_all(tab: BrowserTab, keys: Str) {
  for key in keys.split(' ') { tab.press(key) }
}

pub fn title(tab: BrowserTab) -> Text { tab.texts(css(".panel h2")).join("") }

pub fn tally(tab: BrowserTab) -> Text { tab.texts(css(".tally")).join("") }

// The numbers of the runs that have a cross in the strip, and of those that have a dot. Their
// labels have to say the same.
pub fn marks(tab: BrowserTab) -> (List<Int>, List<Int>) {
  (
    numbers_with(tab, "cross", ", chalked"),
    numbers_with(tab, "dot", ", with another way still open"),
  )
}

fn numbers_with(tab: BrowserTab, class: Str, words: Str) -> List<Int> {
  numbers = List
    .filled_by(tab.count(css(".run")), i => i + 1)
    .filter(number => tab.count(css(".run.{class}:nth-child({number})")) == 1)
  expect tab.count(css(".run[aria-label$='{words}']")) == numbers.size
  expect tab.count(css(".run.{class}[aria-label$='{words}']")) == numbers.size
  numbers
}

pub fn choose(tab: BrowserTab, level: Str) {
  tab.click("Clefts")
  tab.click(css(".level strong", text: level))
}

// What the list of clefts says under the first few.
pub fn captions(tab: BrowserTab, count: Int = 2) -> List<Text> {
  tab.click("Clefts")
  texts = tab.texts(css(".level small"))
  tab.click("Close")
  texts[..count]
}

// What the page is asking. It's empty if nothing is asked.
pub fn question(tab: BrowserTab) -> Text { tab.texts(css("dialog.confirm")).join("") }

// How a cavity is drawn on the stage, before the view is turned.
pub fn opening_camera(tab: BrowserTab, hollow: Cavity) -> Camera {
  camera_at(tab, hollow, first_angle(hollow))
}

pub fn camera_at(tab: BrowserTab, hollow: Cavity, angle: Angle) -> Camera {
  (stage, box) = (tab.bounding_box(css(".stage")), tab.bounding_box(css("#room")))
  room = Room {
    left: box.x - stage.x,
    ground: box.y - stage.y,
    width: box.width,
    depth: box.height,
  }

  Camera.fit(hollow, angle, room)
}

// Where a point of The Nook is drawn at first, at 1280 by 800. Its tail is at (0, 0, 0).
pub fn nook_spot(x: F64, y: F64, z: F64) -> Point {
  hollow = Cleft.level(:nook).new_game().board.cavity
  room = Room { left: 345.0, ground: 200.0, width: 670.0, depth: 570.0 }
  Camera.fit(hollow, first_angle(hollow), room).project(Vector { x, y, z })
}

pub fn color_at(tab: BrowserTab, layer: Str, point: Point) -> TestColor {
  wait(1s)
  tab.color_at(css(layer), point.x, point.y)
}

pub const chalk_white = TestColor { r: 244, g: 247, b: 251, a: 255 }
pub const gold = TestColor { r: 255, g: 226, b: 130, a: 255 }

// Where the rings of the game that was saved last should be, before the view is turned.
pub fn ring_spots(tab: BrowserTab) -> List<Point> {
  board = saved_progress(tab).latest().resume().board
  view = opening_camera(tab, board.cavity)
  ring_cells(board).map(cell => view.project(cell))
}

// How many rings are drawn chalked, and how many golden.
pub fn rings(tab: BrowserTab) -> (Int, Int) {
  wait(1s)
  colors = ring_spots(tab).map(spot => tab.color_at(css(".snake"), spot.x, spot.y))
  (colors.count(color => color == chalk_white), colors.count(color => color == gold))
}

pub fn saved_progress(tab: BrowserTab) -> Progress {
  text = tab.stored(:local, "progress") else panic("nothing is saved")
  json.try_decode<Progress>(text) else panic("the progress can't be read")
}

// Saves an attempt, as a move in another tab would. A tab that's frozen doesn't hear of it.
pub fn save_elsewhere(tab: BrowserTab, attempt: Attempt, is_heard: Bool = true) {
  var progress = json.try_decode<Progress>(tab.stored(:local, "progress") else "") else Progress()
  progress.record(attempt, is_won: false)
  tab.store(:local, "progress", json.encode(progress), is_heard: is_heard)
}

pub fn resume_in(tab: BrowserTab, attempt: Attempt) {
  save_elsewhere(tab, attempt)
  tab.reload()
}

pub fn resume_game(attempt: Attempt) -> BrowserTab {
  tab = open_game()
  resume_in(tab, attempt)
  tab
}

// Opens the game on exactly this text, for a test of the saved form itself.
pub fn open_game_on(saved: Str) -> BrowserTab {
  tab = open_game()
  tab.store(:local, "progress", saved)
  tab.reload()
  tab
}
