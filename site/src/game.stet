// The wedding that's open, and how the player has arranged it.
import extra/undo
import ./address
import ./drafts
import ./keepsakes
import ./notebooks
import ./rules/courtship { Courtship, Outcome }
import ./rules/docking { Docking }
import ./rules/edge { longest_line }
import ./rules/hex { Hex }
import ./rules/matchmaker { best_docking }
import ./rules/reclaim { with_land_back }
import ./rules/survey { Survey }
import ./rules/wedding { Number, Wedding }

// `own` is the player's docking, and `arranged` is how that was before any land came back.
pub type Phase =
  | arranging
  | docked(own: Docking, arranged: Docking)
  | comparing(own: Docking)  // The page's best is on show, and the player's waits behind it.

pub data Finding { survey: Survey, was_crowded_out: Bool = false }

// What came of the last tap, and what the last survey found. Both stay until the next move.
pub data News { outcome: Outcome = Outcome {}, finding: Finding? = none }

data Drag {
  start: Courtship,      // How things stood when the visitor was picked up.
  news: News = News {},  // What was said of that, while things stand otherwise.
}

pub var wedding = Wedding(address.asked_for else keepsakes.album.next_to_play())
pub var phase = Phase.arranging
pub var courtship = drafts.as_left(@wedding)
var history = undo.History<Courtship>.new()
var drag: Drag? = none
pub var news = News {}

pub live notebook = notebooks.kept_for(@wedding)

pub live best = best_docking(@wedding.home, @wedding.visitor)

// The player's longest dance at this wedding.
pub live record = keepsakes.album.dance_at(@wedding)

// The docking that the guests are dancing on.
pub live dance: Docking? = match @phase {
  :arranging => none
  :docked(own, _) => own
  :comparing(_) => @best
}

// The realms as they're drawn.
pub live shown = @dance?.courtship else @courtship

pub live overlaps = @courtship.overlaps()

// The places that a tap has most likely been aimed at: the overlaps, and the tiles given up.
pub live spots = Set.of(@overlaps + @courtship.scars(:home) + @courtship.scars(:visitor)).keys()

pub live contacts = @courtship.settled_contacts()
pub live stretch = longest_line(@contacts)
pub live is_dragging = @drag is not none
pub live is_arranging = @phase is :arranging
live is_at_rest = @is_arranging and not @is_dragging
pub live can_dock = @overlaps.is_empty() and not @stretch.is_empty()
pub live can_undo = @history.can_undo()

// The rules' proofs stop at these vars, so the page's tests check them after every event.
tested claim @courtship.home.chart == @wedding.home and @courtship.visitor.chart == @wedding.visitor

tested claim every entry in @notebook.entries {
  Survey.of(@wedding.home, @wedding.visitor, entry.courtship.pose) == :worth(entry)
}

tested claim if @news.finding is some(finding) {
  @is_arranging and finding.survey == Survey.of(@wedding.home, @wedding.visitor, @courtship.pose)
}

tested claim @can_dock == ((Docking.of(@courtship).steps() > 0) catch _ { false })

tested claim if @phase is :docked(own, _) | :comparing(own) {
  own.courtship == @courtship and own.steps() == @stretch.size and not @is_dragging
}

tested claim if @phase is :docked(own, arranged) { own == with_land_back(arranged) }

pub fn open(number: Number) {
  if number == @wedding.number { return }
  @wedding = Wedding(number)
  @phase = :arranging
  @drag = none
  @history.clear()
  replace_with(drafts.as_left(@wedding))
  @notebook.read(@wedding)
}

// Each change is one step to undo, except that a whole drag is one.
fn arrange(take next: Courtship) {
  if not @is_arranging or next == @courtship { return }
  if not @is_dragging { @history.record(@courtship) }
  replace_with(next)
}

// A drag may yet turn out to be no move, so it only sets the news aside.
fn replace_with(take next: Courtship) {
  old_news = replace(edit @news, News {})
  if edit @drag is some(drag) {
    if @courtship == drag.start { drag.news = old_news }
    if next == drag.start { @news = drag.news }
  }

  @courtship = next
}

pub fn slide(step: Hex) {
  var next = @courtship
  next.slide_by(step)
  if next.is_tethered() { arrange(next) }
}

pub fn turn(sixths: Int) {
  var next = @courtship
  next.turn_by(sixths)
  arrange(next)
}

pub fn trim(place: Hex) {
  var next = @courtship
  result = next.trim_at(place)
  arrange(next)
  if result != Outcome {} { @news.outcome = result }
}

pub fn restore_all() {
  var next = @courtship
  next.restore_all()
  arrange(next)
}

pub fn return_to_record() { arrange(@record?.courtship else return) }

pub fn survey_fit() {
  if not @is_at_rest { return }
  fit = @courtship.pose
  survey = Survey.of(@wedding.home, @wedding.visitor, fit)
  if survey is :worth(docking) { @notebook.add(docking) }
  was_crowded_out = survey is :worth(_) and not @notebook.lists(fit)
  @news = News { finding: Finding { survey, was_crowded_out } }
}

pub fn choose(entry: Docking) {
  if @is_at_rest { arrange(entry.courtship) }
}

pub fn pick_up() {
  if @is_at_rest { @drag = Drag { start: @courtship } }
}

pub fn put_down() {
  start = @drag.take()?.start else return
  if start != @courtship { @history.record(start) }
}

pub fn cancel_drag() {
  arrange(@drag?.start else return)
  @drag = none
}

pub fn take_back() {
  if not @is_arranging { return undock() }
  if @is_dragging { return cancel_drag() }
  if not @can_undo { return }
  @history.undo(edit @courtship)
  @news = News {}
}

pub fn dock() {
  if not @is_arranging { return }
  arranged = Docking.of(@courtship) catch _ { return }
  put_down()
  docking = with_land_back(arranged)
  arrange(docking.courtship)
  keepsakes.remember(@wedding, docking)
  @news = News {}
  @phase = :docked(docking, arranged)
}

pub fn undock() { @phase = :arranging }

pub fn show_best() {
  if @phase is :docked(own, _) { @phase = :comparing(own) }
}
