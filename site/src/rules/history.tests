import ./samples { Sample }

type Move = change(Sample) | flare(Setting) | other_tab(Sample) | undo | redo
type Moves = List<Move> where it.size <= 20

// Few flares, so that a run often ends where it began.
type Setting = Int where 79 <= it <= 81

// The slow model keeps whole horns, and joins two flares by taking the first one back.
data Model { horn: Horn, back: List<Horn> = [], ahead: List<Horn> = [], was_flare: Bool = false }

fn Model.go_back(edit self) {
  earlier = @back.pop() else return
  @ahead.push(replace(edit @horn, earlier))
}

fn Model.keep(edit self, next: Horn) -> Bool {
  if next == @horn { return false }
  self = Model { horn: next, back: @back + [@horn] }
  true
}

fn Model.make(edit self, move: Move) {
  match move {
    :change(sample) => _ = @keep(sample.horn())
    :flare(flare) => {
      if @was_flare { @go_back() }
      var next = copy @horn
      next.set_flare(flare)
      @was_flare = @keep(next)
    }
    :other_tab(sample) => self = Model { horn: @horn, back: @back + [sample.horn()] }
    :undo => {
      @go_back()
      @was_flare = false
    }
    :redo => if @ahead.pop() is some(later) { @back.push(replace(edit @horn, later)) }
  }
}

test "a history has the horns that a plain list of them would, after any moves" (moves: Moves) {
  var history = History(Sample.curly.horn(), Steps.read(""))
  var model = Model { horn: Sample.curly.horn() }
  for move in moves + List.filled(moves.size, Move.undo) {
    before = (copy history.horn, history.steps.lines())
    is_changed = match move {
      :change(sample) => history.change_to(sample.horn())
      :flare(flare) => history.change_flare(flare)
      :other_tab(sample) => {
        history.add_step(sample.horn())
        true
      }
      :undo => history.undo()
      :redo => history.redo()
    }

    model.make(move)
    expect history.horn == model.horn and history.steps.lines().size == model.back.size
    expect history.steps.can_redo() == not model.ahead.is_empty()

    // The page only saves when it's told of a change.
    expect is_changed or (history.horn, history.steps.lines()) == before
  }
}
