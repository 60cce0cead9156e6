import json { Sample }
import ./samples { East, bars, dance }

fn notebook_of(easts: [East]) -> Notebook {
  var notebook = Notebook()
  for east in easts { notebook.add(dance(east)) }
  notebook
}

fn easts_of(notebook: Notebook) -> List<Int> {
  notebook.entries.map(entry => entry.courtship.pose.at.q)
}

test "the longest come first, and among equals the earlier surveyed" {
  expect easts_of(notebook_of([2, 0, -3, -1, 1])) == [0, -1, 1, 2, -3]
  expect easts_of(notebook_of([-1, 0, -1])) == [-1, 0]
}

test "a sixth pushes out the last, which is itself if it only ties" {
  expect easts_of(notebook_of([2, 0, -3, -1, 1, -2])) == [0, -1, 1, -2, 2]
  expect easts_of(notebook_of([0, -1, 1, -2, 2, -3])) == [0, -1, 1, -2, 2]
}

type Step = survey(East) | strike_out(East) | reload

test "a notebook agrees with a plain list" (first: [East; 6], steps: List<Step>) {
  var notebook = Notebook(), model = List<Int>()
  for step in first.map(east => Step.survey(east)) + steps {
    match step {
      :survey(east) => {
        notebook.add(dance(east))
        if not model.has(east) { model.push(east) }
        model.sort_by(listed => (2 * listed + 1).abs())
        if model.size == 6 { _ = model.pop() }
      }
      :strike_out(east) => {
        notebook.strike_out(dance(east).courtship.pose)
        model.retain(listed => listed != east)
      }
      :reload => notebook = Notebook.from_saved(notebook.to_saved(), bars(1))
    }

    expect easts_of(notebook) == model
  }
}

fn line(east: Int) -> Text { `{"turn":0,"q":` + "{east}" + `,"r":1}` }

fn read(lines: [Text]) -> List<Int> { easts_of(Notebook.from_saved(lines.join("\n"), bars(1))) }

expect notebook_of([1, 0]).to_saved() == `{"turn":0,"q":0,"r":1}` + "\n" + `{"turn":0,"q":1,"r":1}`

test "saved fits are put in order, with no repeats and no more than five" {
  expect read([3, 2, 0, 0, -3, -1, 1, -4].map(line)) == [0, -1, 1, 2, -3]
}

test "an entry that's damaged or has no worth is left out, and the others stay" {
  damaged = each(
    "",
    `{"turn":0,"q":`,
    `{"turn":0,"r":1}`,
    `{"turn":6,"q":0,"r":1}`,
    `{"turn":3,"q":-9223372036854775808,"r":9223372036854775807}`,
    `{"turn":0,"q":0,"r":9}`,
    `{"turn":0,"q":0,"r":0}`,
  )
  expect read([line(1), damaged, line(2)]) == [1, 2]
}

test "whatever is written over one entry, the others are read back" (value: Sample, text: Text) {
  expect read([line(1), value.tree().json(), text, line(2)]) == [1, 2]
}
