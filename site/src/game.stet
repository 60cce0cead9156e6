// The wedding that's open, and what the player can do in each phase of it.
import ./address
import ./drafts
import ./keepsakes
import ./notebooks
import ./rules/advice { Advice }
import ./rules/board { Board, Finding, News }
import ./rules/courtship { Courtship, Outcome }
import ./rules/docking { Docking }
import ./rules/edge { longest_line }
import ./rules/hex { Hex }
import ./rules/matchmaker { best_docking }
import ./rules/reclaim { with_land_back }
import ./rules/survey { Survey }
import ./rules/wedding { Number, Wedding }

// `own` is the player's docking, and `arranged` is how that was before any land came back.
pub type Phase =
  | arranging
  | docked(own: Docking, arranged: Docking)
  | comparing(own: Docking)  // The page's best is on show, and the player's waits behind it.

pub var wedding = Wedding(address.asked_for else keepsakes.album.next_to_play())
pub var phase = Phase.arranging
var board = Board(drafts.as_left(@wedding))
pub live notebook = notebooks.kept_for(@wedding)

pub live courtship = @board.now().courtship
pub live news = @board.now().news
pub live best = best_docking(@wedding.home, @wedding.visitor)

// The player's longest dance at this wedding.
pub live record = keepsakes.album.dance_at(@wedding)

// The docking that the guests are dancing on.
pub live dance: Docking? = match @phase {
  :arranging => none
  :docked(own, _) => own
  :comparing(_) => @best
}

// The realms as they're drawn.
pub live shown = @dance?.courtship else @courtship

pub live overlaps = @courtship.overlaps()

// The places that a tap has most likely been aimed at: the overlaps, and the tiles given up.
pub live spots = Set.of(@overlaps + @courtship.scars(:home) + @courtship.scars(:visitor)).keys()

pub live contacts = @courtship.settled_contacts()
pub live stretch = longest_line(@contacts)
pub live is_dragging = @board.is_dragging()
pub live is_arranging = @phase is :arranging
live is_at_rest = @is_arranging and not @is_dragging
pub live can_dock = @overlaps.is_empty() and not @stretch.is_empty()
pub live can_undo = @board.can_undo()

pub live advice =
  Advice.of(@courtship, @stretch.size, @best.steps(), is_surveyed: @news.finding is not none)

// The rules' proofs stop at these vars, so the page's tests check them after every event.
tested claim @courtship.home.chart == @wedding.home and @courtship.visitor.chart == @wedding.visitor

tested claim every entry in @notebook.entries {
  Survey.of(@wedding.home, @wedding.visitor, entry.courtship.pose) == :worth(entry)
}

tested claim if @news.finding is some(finding) {
  @is_arranging and finding.survey == Survey.of(@wedding.home, @wedding.visitor, @courtship.pose)
}

tested claim @can_dock == ((Docking.of(@courtship).steps() > 0) catch _ { false })

tested claim if @phase is :docked(own, _) | :comparing(own) {
  own.courtship == @courtship and own.steps() == @stretch.size and not @is_dragging
}

tested claim if @phase is :docked(own, arranged) { own == with_land_back(arranged) }

pub fn open(number: Number) {
  if number == @wedding.number { return }
  @wedding = Wedding(number)
  @phase = :arranging
  @board = Board(drafts.as_left(@wedding))
  @notebook.read(@wedding)
}

fn arrange(take next: Courtship) {
  if @is_arranging { @board.arrange(next) }
}

pub fn slide(step: Hex) {
  var next = @courtship
  next.slide_by(step)
  if next.is_tethered() { arrange(next) }
}

pub fn turn(sixths: Int) {
  var next = @courtship
  next.turn_by(sixths)
  arrange(next)
}

pub fn trim(place: Hex) {
  var next = @courtship
  result = next.trim_at(place)
  arrange(next)
  if result != Outcome {} { @board.now().news.outcome = result }
}

pub fn restore_all() {
  var next = @courtship
  next.restore_all()
  arrange(next)
}

pub fn return_to_record() { arrange(@record?.courtship else return) }

pub fn survey_fit() {
  if not @is_at_rest { return }
  fit = @courtship.pose
  survey = Survey.of(@wedding.home, @wedding.visitor, fit)
  if survey is :worth(docking) { @notebook.add(docking) }
  was_crowded_out = survey is :worth(_) and not @notebook.lists(fit)
  @board.now().news = News { finding: Finding { survey, was_crowded_out } }
}

pub fn choose(entry: Docking) {
  if @is_at_rest { arrange(entry.courtship) }
}

pub fn pick_up() {
  if @is_arranging { @board.pick_up() }
}

pub fn put_down() { @board.put_down() }
pub fn cancel_drag() { @board.cancel_drag() }

pub fn take_back() {
  if @is_arranging { @board.take_back() } else { undock() }
}

pub fn dock() {
  if not @is_arranging { return }
  arranged = Docking.of(@courtship) catch _ { return }
  docking = with_land_back(arranged)
  @board.dock(docking.courtship)
  keepsakes.remember(@wedding, docking)
  @phase = :docked(docking, arranged)
}

pub fn undock() { @phase = :arranging }

pub fn show_best() {
  if @phase is :docked(own, _) { @phase = :comparing(own) }
}
