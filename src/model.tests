// Compares the whole line with a model that's written from README.md, and keeps one cell for each
// hour of two days. The model shares no code with the program, and sees only its replies.
import sim
import ./rest { Rules }
import ./sample { Sample }
import ./team { Name }

const names: List<Name> = ["anna", "bea", "cor", "dewi"]
const roles: List<Text> = ["first", "backup"]
const horizon = 48
const nobody = -1
const tight = Rules { max_stretch: 9, min_rest: 3, max_week: 22, long_night: 3, recovery: 8 }

data Cell { role: Int, hour: Int, from: Int, to: Int }
data Proposal { cells: List<Cell>, agreed: List<Int> = [], has_ended: Bool = false }

type Model {
  now: Int = 6,
  holders: List<List<Int>> = List.filled(2, List.filled(horizon, nobody)),
  worked: List<List<Bool>> = List.filled(4, List.filled(horizon, false)),
  proposals: List<Proposal> = [],
}

fn Model.is_recovering(self, who: Int, hour: Int) -> Bool {
  [(0, 8), (22, 32), (46, 48)].any(((dusk, dawn)) => {
    night = @worked[who][dusk..dawn]
    var end = dusk + (night.find_last_where(has_worked => has_worked) else return false)
    while end < horizon and @worked[who][end] { end += 1 }

    night.count(has_worked => has_worked) >= tight.long_night and end <= hour < end + tight.recovery
  })
}

fn Model.may_have(self, who: Int, hour: Int) -> Bool {
  busy = List.filled_by(horizon, at => @worked[who][at] or @holders.any(role => role[at] == who))
  var first = hour, last = hour
  for at in reverse 0..hour {
    if busy[at] and first - at <= tight.min_rest { first = at }
  }

  for at in hour..horizon {
    if busy[at] and at - last <= tight.min_rest { last = at }
  }

  @holders[0][hour] != @holders[1][hour]
    and not @is_recovering(who, hour)
    and last + 1 - first <= tight.max_stretch
    and busy.count(is_busy => is_busy) <= tight.max_week
}

// Returns whether the cells were moved. They all are, or none.
fn Model.move_cells(edit self, cells: [Cell]) -> Bool {
  if cells.any(cell => cell.hour < @now or @holders[cell.role][cell.hour] != cell.from) {
    return false
  }

  before = copy @holders
  for cell in cells { @holders[cell.role][cell.hour] = cell.to }

  if cells.all(cell => cell.to == nobody or @may_have(cell.to, cell.hour)) { return true }
  @holders = before
  false
}

fn Proposal.is_open_to(self, who: Int) -> Bool {
  not @has_ended and @cells.any(cell => cell.from == who or cell.to == who)
}

fn Model.confirm(edit self, who: Int, index: Int) -> Bool {
  if not @proposals[index].is_open_to(who) { return false }
  @proposals[index].agreed.push(who)
  Proposal { cells, agreed, .. } = copy @proposals[index]
  have_all_agreed =
    cells.all(cell => agreed.has(cell.to) and (cell.from == nobody or agreed.has(cell.from)))
  if not have_all_agreed and cells.all(cell => cell.hour >= @now) { return true }
  @proposals[index].has_ended = true
  @move_cells(cells)
}

fn time_of(hour: Int) -> Text { "2027-03-0{1 + hour / 24}T{(hour % 24).zero_pad(2)}:00" }

fn is_accepted(edit line: Sample, user: Name, request: Str) -> Bool {
  (line.send(user, request).lines().last() else "").starts_with("OK")
}

// Returns a role, a few hours ahead, and those as they're typed.
fn some_hours(model: Model) -> (Int, List<Int>, Text) {
  (role, start) = (Sim.below(2), model.now + Sim.below(min(horizon - model.now, 20)))
  end = min(start + 1 + Sim.below(4), horizon)
  (
    role,
    List.filled_by(end - start, i => start + i),
    "{roles[role]} {time_of(start)} {time_of(end)}",
  )
}

fn plan_or_unplan(edit line: Sample, edit model: Model, who: Int) {
  (role, hours, words) = some_hours(model)
  (verb, from, to) = if Sim.below(4) > 0 { ("plan", nobody, who) } else { ("unplan", who, nobody) }
  expect is_accepted(edit line, "planner", "{verb} {names[who]} {words}")
    == model.move_cells(hours.map(hour => Cell { role, hour, from, to }))
}

fn propose(edit line: Sample, edit model: Model, who: Int) {
  _ = line.run(names[who], ["swap", "cancel", "swap"])
  var cells = List<Cell>()
  for _ in 0..1 + Sim.below(3) {
    (role, hours, words) = some_hours(model)
    to = if model.holders[role][hours[0]] == who { (who + 1 + Sim.below(3)) % 4 } else { who }
    part = hours.map(hour => Cell { role, hour, from: model.holders[role][hour], to })
    fits = part.all(cell => (cell.from == who) != (to == who))
      and not cells.any(cell => cell.role == role and hours.has(cell.hour))
    request: Text = if to == who { "take {words}" } else { "give {names[to]} {words}" }
    expect is_accepted(edit line, names[who], request) == fits
    if fits { cells.append(part) }
  }

  var trial = copy model
  is_allowed = not cells.is_empty() and trial.move_cells(cells)
  expect is_accepted(edit line, names[who], "propose") == is_allowed
  if is_allowed {
    model.proposals.push(Proposal { cells })
    expect model.confirm(who, model.proposals.size - 1)
  }
}

fn answer(edit line: Sample, edit model: Model, who: Int) {
  if model.proposals.is_empty() { return }
  index = model.proposals.size - 1 - Sim.below(min(model.proposals.size, 3))
  if Sim.below(8) > 0 {
    expect is_accepted(edit line, names[who], "confirm {index + 1}") == model.confirm(who, index)
  } else {
    is_open = model.proposals[index].is_open_to(who)
    expect is_accepted(edit line, names[who], "decline {index + 1}") == is_open
    if is_open { model.proposals[index].has_ended = true }
  }
}

fn report(edit line: Sample, edit model: Model, who: Int) {
  end = model.now - Sim.below(3)
  start = end - 1 - Sim.below(4)
  _ = line.run(names[who], ["report {time_of(start)} {time_of(end)}"])
  for hour in start..end { model.worked[who][hour] = true }
}

fn expect_same_roster(edit line: Sample, model: Model) {
  var totals = [0, 0]
  for hour in 0..horizon {
    shifts = line.send("planner", "roster {time_of(hour)} {time_of(hour + 1)}")
    for role in 0..2 {
      who = model.holders[role][hour]
      expect shifts.lines()[role].ends_with(if who == nobody { "(nobody)" } else { names[who][..] })
      if who == nobody or model.is_recovering(who, hour) { totals[role] += 60 }
    }
  }

  expect line.send("planner", "gaps {time_of(0)} {time_of(horizon)}")
    .ends_with("first call {totals[0]}, backup {totals[1]}.")
}

test "the line accepts what the model does, and ends up with the same roster and gaps" {
  simulate(() => {
    var line = Sample {}, model = Model {}
    line.practice.rules = tight
    for step in 1..=200 {
      who = Sim.below(4)
      match Sim.below(24) {
        0..=6 => plan_or_unplan(edit line, edit model, who)
        7..=11 => propose(edit line, edit model, who)
        12 => report(edit line, edit model, who)
        else => answer(edit line, edit model, who)
      }

      if step % 7 == 0 {
        model.now += 1
        line.now += 60
      }

      if step % 40 == 0 { expect_same_roster(edit line, model) }
    }
  })
}
