// The realms as the player has arranged them, with the steps to undo and any drag that's under way.
import extra/undo
import ./courtship { Courtship, Outcome }
import ./survey { Survey }

pub data Finding { survey: Survey, was_crowded_out: Bool = false }

// What came of the last tap, and what the last survey found.
pub data News { outcome: Outcome = Outcome {}, finding: Finding? = none }

// News is kept with the arrangement that it's about, so the next move leaves it behind.
pub data Arrangement { courtship: Courtship, news: News = News {} }

// A drag may yet turn out to be no move, so it's kept apart until it's put down.
type Drag = idle | at_start | away(Arrangement)

pub type Board {
  settled: Arrangement,  // What the last move left.
  drag: Drag = :idle,
  history: undo.History<Courtship>,
}

pub fn Board.new(take courtship: Courtship) -> Board {
  Board { settled: Arrangement { courtship }, history: undo.History<Courtship>.new() }
}

pub fn Board.now(self) -> edit Arrangement {
  if edit @drag is :away(dragged) { dragged } else { @settled }
}

pub fn Board.is_dragging(self) -> Bool { @drag is not :idle }
pub fn Board.can_undo(self) -> Bool { @history.can_undo() }

// Each change is one step to undo, except that a whole drag is one.
pub fn Board.arrange(edit self, take courtship: Courtship) {
  if courtship == @now().courtship { return }
  if not @is_dragging() { return @settle(Arrangement { courtship }) }
  @drag = if courtship == @settled.courtship { :at_start } else { :away(Arrangement { courtship }) }
}

// Docking is a move even if no land comes back, though it's then no step to undo.
pub fn Board.dock(edit self, take with_land_back: Courtship) {
  @put_down()
  @settle(Arrangement { courtship: with_land_back })
}

fn Board.settle(edit self, take next: Arrangement) {
  if next.courtship != @settled.courtship { @history.record(@settled.courtship) }
  @settled = next
}

pub fn Board.pick_up(edit self) {
  if not @is_dragging() { @drag = :at_start }
}

pub fn Board.put_down(edit self) {
  if replace(edit @drag, :idle) is :away(dragged) { @settle(dragged) }
}

pub fn Board.cancel_drag(edit self) { @drag = :idle }

// Cancels the drag if there is one, and otherwise takes back the last step.
pub fn Board.take_back(edit self) {
  if @is_dragging() { return @cancel_drag() }
  var courtship = @settled.courtship
  if @history.undo(edit courtship) { @settled = Arrangement { courtship } }
}
