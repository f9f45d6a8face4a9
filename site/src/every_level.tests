// Opens the page on games of every size, and compares what it shows with the model of the rules.
import test_tabs { BrowserTab, css, open_tab, wait }
import ./driver {
  block, click_all, click_block, face_point, is_painted, layout_of, needs, net, state_of, status,
  tray,
}
import ./paint/scene { exploded }
import ./puzzles/dealer
import ./puzzles/levels { Level }
import ./puzzles/muddles { telling_muddles }
import ./rules/board { Board }
import ./rules/model { Model }
import ./rules/placing { placings_of, set_up }
import ./rules/side { Side }
import ./saves { plant_game }
import ./saving/saved_game { SavedGame }
import ./space/layout { exploded_spacing }
import ./space/vector { Point }

with test_tabs

// Puts a game of a level's first deal in the browser's storage, from where the page takes it.
fn plant_board(tab: BrowserTab, level: Level, board: Board) {
  plant_game(tab, level, SavedGame { dice: placings_of(board) })
}

fn open_game(level: Level, board: Board) -> BrowserTab {
  tab = open_tab("/")
  tab.set_reduced_motion(true)
  plant_board(tab, level, board)
  tab.reload()
  wait(100ms)
  tab
}

fn slot_names(board: Board) -> List<Text> {
  board.puzzle.shape.cells.map(cell => {
    "Layer {cell.y + 1}, {"ABCDE"[cell.x..cell.x + 1]}{cell.z + 1}"
  })
}

fn expected_states(board: Board) -> List<Text> {
  plain = Model.of(board)
  hopeless = plain.hopeless_slots()
  List.filled_by(board.size(), slot => {
    faces = plain.block[slot] else return if hopeless.has(slot) { "hopeless" } else { "vacant" }
    if board.is_fixed[slot] { return "given" }
    if plain.clashes(slot, faces).is_empty() { "filled" } else { "disagreeing" }
  })
}

fn check_page(tab: BrowserTab, board: Board) {
  (plain, names) = (Model.of(board), slot_names(board))
  expect names.map(name => state_of(tab, name)) == expected_states(board)
  expect tab.texts(css(".walls .sum"))
    == List.filled_by(6, side => "{plain.wall(side).0} / {plain.targets[side]}")
  expect tray(tab)
    == board.tray().map(die => board.puzzle.dice[die].faces.map(it => "{it}").join(""))
  expect tab.count(css(".victory")) == Int(plain.is_solved())

  notes = status(tab)
  hopeless = plain.hopeless_slots()
  subject = if hopeless is [only] { "{names[only]} is" } else { "{hopeless.size} slots are" }
  expect notes.filter(note => note.contains("hopeless")).map(note => note.cut(':').0)
    == if hopeless.is_empty() { [] } else { ["{subject} hopeless"] }
  pairs = plain.disagreements().size
  expect notes.filter(note => note.contains("disagree")).map(note => note.cut(' ').0)
    == if pairs == 0 { [] } else { ["{pairs}"] }
}

// Looks for a mark of this color and size at each place, and expects one at just those that are
// `marked`. A place is left out if another mark could be lying over it.
fn check_marks(
  tab: BrowserTab,
  places: [Point],
  marked: [Int],
  size: Point,
  color: (Int, Int, Int),
) {
  for at, place in places {
    is_crowded = marked.any(other => {
      apart = places[other] - place
      other != at and apart.x.abs() < size.x and apart.y.abs() < size.y
    })

    if is_crowded { continue }
    is_marked = [-0.35, 0.35].all(across => {
      is_painted(tab, place + Point { x: across * size.x, y: 0.2 * size.y }, color)
    })

    expect (at, is_marked) == (at, marked.has(at))
  }
}

fn check_warning_signs(tab: BrowserTab, level: Level, board: Board) {
  layout = layout_of(tab, level)
  places = layout.centers.map(center => layout.camera.project(center))
  half = (layout.camera.scale * 0.17).clamp(8.0, 22.0)
  size = Point { x: 2.0 * half, y: 2.6 * half }
  check_marks(tab, places, Model.of(board).hopeless_slots(), size, (255, 159, 56))
}

fn check_labels(tab: BrowserTab, level: Level, board: Board) {
  (plain, layout) = (Model.of(board), layout_of(tab, level, spacing: exploded_spacing))
  labels = exploded(board, layout).labels()
  expect labels.all(it => is_painted(tab, it.patch.middle + Point { y: -9.0 }, (200, 30, 50)))

  var places = List<Point>(), marked = List<Int>()
  for slot, neighbors in plain.neighbors {
    for other in neighbors.filter_map(it => it).filter(it => it > slot) {
      if plain.disagreements().has((slot, other)) { marked.push(places.size) }
      between = layout.camera.project((layout.centers[slot] + layout.centers[other]) / 2.0)
      label = labels.first_where(it => it.seam.slot == slot and it.seam.other == other)
      places.push(label?.patch.middle else between)
    }
  }

  check_marks(tab, places, marked, Point { x: 58.0, y: 26.0 }, (200, 30, 50))
}

test "the map, the totals, the tray, the advice and the canvas all show what the model finds" {
  set_time_limit(5m)
  level = each(Level.all)
  dealt = dealer.deal(level, 1)
  tab = open_game(level, dealt.start)
  check_page(tab, dealt.start)
  for board in telling_muddles(dealt) {
    plant_board(tab, level, board)
    wait(100ms)
    check_page(tab, board)
    check_warning_signs(tab, level, board)
    tab.click("Explode")
    wait(100ms)
    check_labels(tab, level, board)
    tab.click("Close up")
  }
}

test "a hint for each loose die builds any level, for a silver star" {
  set_time_limit(2m)
  level = each(Level.all)
  dealt = dealer.deal(level, 1)
  tab = open_game(level, dealt.start)
  for _ in dealt.start.tray() { tab.click("Hint") }
  expect tab.is_visible("{level.title} built") and tab.count(css(".victory .silver")) == 1
  expect tab.texts(css(".walls .remark")) == List.filled(6, "✓ done")
}

test "a full block isn't built while one die is turned, and rolling that back earns a gold star" {
  set_time_limit(2m)
  level = each(Level.all)
  dealt = dealer.deal(level, 1)
  slot = dealt.start.size() - 1
  die = dealt.answer.occupants[slot] else panic("the answer is full")
  var board = set_up(dealt.start, placings_of(dealt.answer))
  board.orient(die, board.poses[die].rolled(:top).rolled(:top))
  tab = open_game(level, board)
  click_all(tab, [slot_names(board)[slot], "Roll left"])
  tab.reload()
  board.orient(die, board.poses[die].rolled(:bottom))
  check_page(tab, board)
  expect tab.count(css(".victory")) == 0

  click_all(tab, [slot_names(board)[slot], "Roll left"])
  expect tab.count(css(".victory .gold")) == 1
  tab.click(css("button.level"))
  expect state_of(tab, level.title) == "Built without a hint"
}

test "on the largest block, the unfolded die shows each slot's faces and what they need" {
  set_time_limit(2m)
  board = telling_muddles(dealer.deal(:monolith, 1))[1]
  (tab, plain) = (open_game(:monolith, board), Model.of(board))
  for slot, name in slot_names(board) {
    tab.click(name)
    expect net(tab) == (plain.block[slot] else List.filled(6, 0))
    expect needs(tab) == List.filled_by(6, side => expected_need(plain, slot, side))
  }
}

fn expected_need(plain: Model, slot: Int, side: Int) -> Text {
  var others = copy plain
  others.block[slot] = none
  (total, gaps) = others.wall(side)
  (kind, least, most) = if plain.neighbors[slot][side] is some(other) {
    touched = (plain.block[other] else return "")[side ^ 1]
    ("match", touched, touched)
  } else {
    missing = plain.targets[side] - total
    ("wall", max(missing - 9 * (gaps - 1), 0), min(missing, 9))
  }

  range = match most - least {
    0 => "{least}"
    1..=8 => "{least}–{most}"
    9 => "any"
    else => "none"
  }

  faces = plain.block[slot] else return "{kind} {range}"
  "{kind} {range} {if least <= faces[side] <= most { "✓" } else { "✗" }}"
}

test "the largest block is drawn with the right number on each face that can be seen" {
  board = dealer.deal(:monolith, 1).answer
  (tab, plain) = (open_game(:monolith, board), Model.of(board))
  for slot, occupant in plain.block {
    for side in [Side.top, Side.south, Side.east] {
      if plain.neighbors[slot][Int(side)] is not none { continue }

      // Only an odd number has a pip in the middle, and each has its own color.
      pips = (occupant else panic("the answer is full"))[Int(side)]
      middle = face_point(tab, :monolith, slot, side)
      seen = middle_pips.filter(((_, color)) => is_painted(tab, middle, color)).map(it => it.0)
      expect seen == if pips % 2 == 1 { [pips] } else { [] }
    }
  }
}

test "a click on the largest block chooses the die that's drawn there" {
  set_time_limit(2m)
  board = dealer.deal(:monolith, 1).answer
  tab = open_game(:monolith, board)
  for slot, name in slot_names(board) {
    side =
      [Side.top, Side.south, Side.east].first_where(it => board.puzzle.shape.is_exposed(slot, it))
    click_block(tab, face_point(tab, :monolith, slot, side else continue))
    expect tab.attribute(name, "aria-pressed") == "true"
  }
}

const middle_pips = [
  (1, (211, 32, 47)),
  (3, (29, 91, 216)),
  (5, (130, 50, 196)),
  (7, (212, 42, 147)),
  (9, (28, 31, 38)),
]

test "on a phone, the exploded view's labels leave the warning signs uncovered" {
  board = telling_muddles(dealer.deal(:gatehouse, 1))[0]
  tab = open_game(:gatehouse, board)
  tab.resize(360, 640)
  tab.click("Explode")
  wait(100ms)
  layout = layout_of(tab, :gatehouse, spacing: exploded_spacing)
  hopeless = Model.of(board).hopeless_slots()
  corners = [Point { y: -7.0 }, Point { x: -5.0, y: 4.0 }, Point { x: 5.0, y: 4.0 }]
  uncovered = hopeless.filter(slot => {
    middle = layout.camera.project(layout.centers[slot])
    corners.all(corner => is_painted(tab, middle + corner, (255, 159, 56)))
  })

  expect hopeless.size == 3 and uncovered == hopeless
}
