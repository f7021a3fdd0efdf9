// Compares the whole line with a model that's written from README.md, and keeps one cell for each
// hour of a period. The model shares no code with the program, and sees only its replies.
import sim
import ./calendar
import ./model_clock { Period }
import ./replies { lines_starting }
import ./rest { Rules }
import ./sample { Sample }
import ./team { Name }

const names: List<Name> = ["anna", "bea", "cor", "dewi"]
const roles: List<Text> = ["first", "backup"]
const titles: List<Text> = ["first call", "backup"]
const nobody = -1
const tight = Rules { max_stretch: 9, min_rest: 3, max_week: 22, long_night: 3, recovery: 8 }

// A swap with this cell has to be agreed by the hour `deadline`.
data Cell { role: Int, hour: Int, from: Int, to: Int, deadline: Int }

data Proposal {
  proposer: Int,
  parts: List<List<Cell>>,
  agreed: List<Int> = [],
  has_ended: Bool = false,
  has_lost_part: Bool = false,
  readers: List<Int> = [],  // Who has seen it since it last lost a part, and since the last start.
}

fn cells_of(parts: [List<Cell>]) -> List<Cell> { parts.flat_map(part => copy part) }

type Model {
  period: Period,
  rules: Rules,
  now: Int = 6,
  holders: List<List<Int>>,
  worked: List<List<Bool>>,
  recovering: List<List<Bool>>,
  left: List<List<Bool>>,
  away: List<List<Bool>>,
  proposals: List<Proposal> = [],
}

fn Model.new(period: Period, rules: Rules) -> Model {
  never_so = List.filled(4, List.filled(period.size(), false))
  holders = List.filled(2, List.filled(period.size(), nobody))
  Model {
    period,
    rules,
    holders,
    worked: never_so,
    recovering: never_so,
    left: never_so,
    away: never_so,
  }
}

fn numbers(start: Int, end: Int) -> List<Int> { List.filled_by(end - start, i => start + i) }

// Returns the start and the end of each longest run of hours that are all picked.
fn unbroken(start: Int, end: Int, is_picked: fn(Int) -> Bool) -> List<(Int, Int)> {
  numbers(start, end)
    .split_where(hour => not is_picked(hour))
    .filter_map(hours => (try hours.first(), (try hours.last()) + 1))
}

fn Model.set_work(edit self, who: Int, start: Int, end: Int, has_worked: Bool) {
  for hour in start..end { @worked[who][hour] = has_worked }

  var nights = Map<Int, List<Int>>()
  for hour, is_work in @worked[who] {
    if is_work and @period.night_of(hour) is some(night) {
      nights.get_or_insert(night, []).push(hour)
    }
  }

  @recovering[who] = List.filled(@period.size(), false)
  for _, hours in nights {
    if hours.size < @rules.long_night { continue }
    var home = hours[@rules.long_night - 1]
    while @worked[who].get(home) == true { home += 1 }

    var hours_off = 0
    for hour in home..@period.size() {
      if hours_off == @rules.recovery { break }
      @recovering[who][hour] = true
      if hour > hours[hours.size - 1] and not @worked[who][hour] { hours_off += 1 }
    }
  }
}

fn Model.has_left(self, who: Int) -> Bool { who != nobody and @left[who][@now] }

fn Model.staying(self) -> List<Int> { numbers(0, 4).filter(who => not @has_left(who)) }

fn Model.is_on_call(self, who: Int, hour: Int) -> Bool {
  @holders[0][hour] == who or @holders[1][hour] == who
}

fn Model.busy(self, who: Int) -> List<Bool> {
  List.filled_by(@period.size(), hour => @worked[who][hour] or @is_on_call(who, hour))
}

// Returns the start and the end of the stretch that a busy hour is in.
fn Model.stretch_at(self, busy: [Bool], hour: Int) -> (Int, Int) {
  var first = hour, last = hour
  for at in reverse 0..hour {
    if first - at > @rules.min_rest { break }
    if busy[at] { first = at }
  }

  for at in hour..busy.size {
    if at - last > @rules.min_rest { break }
    if busy[at] { last = at }
  }

  (first, last + 1)
}

// Returns the most busy hours in any 168 that include one of these.
fn busiest_week(busy: [Bool], hours: [Int]) -> Int {
  var in_week = 0, most = 0
  for last in 0..busy.size {
    in_week += Int(busy[last]) - Int(last >= 168 and busy[last - 168])
    if in_week > most and hours.any(hour => last - 168 < hour <= last) { most = in_week }
  }

  most
}

// Returns whether these hours, which `busy` includes, keep the rest rules and her time away.
fn Model.is_rested(self, who: Int, busy: [Bool], hours: [Int]) -> Bool {
  busiest_week(busy, hours) <= @rules.max_week and hours.all(hour => {
    (start, end) = @stretch_at(busy, hour)
    not @recovering[who][hour] and not @away[who][hour] and end - start <= @rules.max_stretch
  })
}

// Returns whether she may have these hours, which she has just been given.
fn Model.may_have(self, who: Int, hours: [Int]) -> Bool {
  hours.all(hour => @holders[0][hour] != @holders[1][hour]) and @is_rested(who, @busy(who), hours)
}

fn Model.is_late_for(self, cells: [Cell]) -> Bool { cells.any(cell => cell.deadline < @now) }

// Returns whether the cells were moved. All that aren't past are, or none.
fn Model.move_cells(edit self, agreed: [Cell]) -> Bool {
  if @is_late_for(agreed) { return false }
  cells = agreed.filter(cell => cell.hour >= @now)
  if cells.any(cell => @holders[cell.role][cell.hour] != cell.from) { return false }
  if cells.any(cell => @has_left(cell.to)) { return false }

  before = copy @holders
  for cell in cells { @holders[cell.role][cell.hour] = cell.to }

  are_rested = cells
    .group_by(cell => cell.to)
    .all((who, hers) => who == nobody or @may_have(who, hers.map(cell => cell.hour)))
  if are_rested { return true }
  @holders = before
  false
}

fn Proposal.is_open_to(self, who: Int) -> Bool {
  not @has_ended and cells_of(@parts).any(cell => cell.from == who or cell.to == who)
}

fn Proposal.has_to_be_read_by(self, who: Int) -> Bool {
  @has_lost_part and not @readers.has(who) and not @agreed.has(who)
}

fn Model.confirm(edit self, who: Int, index: Int) -> Bool {
  if not @proposals[index].is_open_to(who) { return false }
  cells = cells_of(@proposals[index].parts)
  if @proposals[index].has_to_be_read_by(who) and not @is_late_for(cells) { return false }
  @proposals[index].agreed.push(who)
  agreed = copy @proposals[index].agreed
  have_all_agreed =
    cells.all(cell => agreed.has(cell.to) and (cell.from == nobody or agreed.has(cell.from)))
  if not have_all_agreed and not @is_late_for(cells) { return true }
  @proposals[index].has_ended = true
  @move_cells(cells)
}

// Returns whether the part was taken out. Only the proposer has then agreed to the rest.
fn Model.withdraw(edit self, who: Int, index: Int, part: Int) -> Bool {
  is_late = @is_late_for(cells_of(@proposals[index].parts))
  edit proposal = @proposals[index]
  if who != proposal.proposer or proposal.has_ended { return false }
  if is_late { proposal.has_ended = true }
  if is_late or part > proposal.parts.size or proposal.parts.size == 1 { return false }

  _ = proposal.parts.remove(part - 1)
  proposal.has_lost_part = true
  proposal.agreed = [who]
  proposal.readers = []
  true
}

// ## Requests

fn is_accepted(edit line: Sample, user: Name, request: Str) -> Bool {
  (line.send(user, request).lines().last() else "").starts_with("OK")
}

// Returns a role, a few hours ahead, and those as they're typed. Some start `now`.
fn some_hours(model: Model) -> (Int, List<Int>, Text) {
  horizon = model.period.size()
  (role, starts_now) = (Sim.below(2), Sim.below(5) == 0)
  start = if starts_now { model.now } else { model.now + Sim.below(min(horizon - model.now, 20)) }
  from: Text = if starts_now { "now" } else { model.period.typed(start) }
  end = min(start + 1 + Sim.below(4), horizon)
  (role, numbers(start, end), "{roles[role]} {from} {model.period.typed(end)}")
}

fn plan_or_unplan(edit line: Sample, edit model: Model, who: Int) {
  (role, hours, words) = some_hours(model)
  (verb, from, to) = if Sim.below(4) > 0 { ("plan", nobody, who) } else { ("unplan", who, nobody) }
  expect is_accepted(edit line, "planner", "{verb} {names[who]} {words}")
    == model.move_cells(hours.map(hour => Cell { role, hour, from, to, deadline: hour }))
}

fn propose(edit line: Sample, edit model: Model, who: Int) {
  _ = line.run(names[who], ["swap", "cancel", "swap"])
  var parts = List<List<Cell>>(), review = ""
  for _ in 0..1 + Sim.below(3) {
    (role, hours, words) = some_hours(model)
    to = if model.holders[role][hours[0]] == who { (who + 1 + Sim.below(3)) % 4 } else { who }
    part = hours.map(hour => {
      // If it starts `now`, it can be agreed until the last of the hours from the same holder.
      from = model.holders[role][hour]
      var deadline = hour
      while words.contains("now")
          and hours.has(deadline + 1)
          and model.holders[role][deadline + 1] == from {
        deadline += 1
      }

      Cell { role, hour, from, to, deadline }
    })

    fits = part.all(cell => (cell.from == who) != (to == who))
      and not part.any(cell => model.has_left(cell.from) or model.has_left(to))
      and not cells_of(parts).any(cell => cell.role == role and hours.has(cell.hour))
    request: Text = if to == who { "take {words}" } else { "give {names[to]} {words}" }
    if fits {
      review = line.run(names[who], [request])
      for from_one_holder in part.chunks_by(cell => cell.from) { parts.push(copy from_one_holder) }
    } else {
      expect not is_accepted(edit line, names[who], request)
    }
  }

  expect_same_effects(review, model, cells_of(parts))
  send_draft(edit line, edit model, who, parts)
}

fn send_draft(edit line: Sample, edit model: Model, who: Int, parts: [List<Cell>]) {
  var trial = copy model
  is_allowed = not parts.is_empty() and trial.move_cells(cells_of(parts))
  expect is_accepted(edit line, names[who], "propose") == is_allowed
  if is_allowed {
    model.proposals.push(Proposal { proposer: who, parts: copy parts })
    expect model.confirm(who, model.proposals.size - 1)
  }
}

fn answer(edit line: Sample, edit model: Model, who: Int) {
  if model.proposals.is_empty() { return }
  index = model.proposals.size - 1 - Sim.below(min(model.proposals.size, 3))
  if model.proposals[index].has_lost_part and Sim.below(3) > 0 {
    _ = line.run(names[who], ["show {index + 1}"])
    model.proposals[index].readers.push(who)
  }

  if Sim.below(8) > 0 {
    expect is_accepted(edit line, names[who], "confirm {index + 1}") == model.confirm(who, index)
  } else {
    is_open = model.proposals[index].is_open_to(who)
    expect is_accepted(edit line, names[who], "decline {index + 1}") == is_open
    if is_open { model.proposals[index].has_ended = true }
  }
}

// Mostly, it's the proposer who asks, of the latest swap that has a part to spare.
fn withdraw(edit line: Sample, edit model: Model, anyone: Int) {
  if model.proposals.is_empty() { return }
  index = model.proposals.find_last_where(each => not each.has_ended and each.parts.size > 1)
    else model.proposals.size - 1
  before = copy model.proposals[index]
  who = if model.has_left(before.proposer) or Sim.below(6) == 0 { anyone } else { before.proposer }
  part = 1 + Sim.below(before.parts.size + 1)

  line.clear_notices()
  is_withdrawn = model.withdraw(who, index, part)
  expect is_accepted(edit line, names[who], "withdraw {index + 1} {part}")
    == (is_withdrawn and model.confirm(who, index))
  for reader in model.staying() {
    notices = line.heard(names[reader]).filter(text => text.contains("withdrew a part"))
    expect notices.size == Int(is_withdrawn and reader != who and before.is_open_to(reader))
    ending: Text = if before.agreed.has(reader) and model.proposals[index].is_open_to(reader) {
      "Your confirmation no longer counts. Type: show {index + 1}, then confirm {index + 1}"
    } else {
      "Type: show {index + 1}"
    }

    expect notices.all(text => text.cut_text(". ").1 == some(ending))
  }
}

fn report_or_unreport(edit line: Sample, edit model: Model, who: Int) {
  end = model.now - Sim.below(3)
  start = end - 1 - Sim.below(4)
  has_worked = Sim.below(3) > 0
  times = "{model.period.typed(start)} {model.period.typed(end)}"
  overlaps = unbroken(start, end, hour => model.worked[who][hour])
  model.set_work(who, start, end, has_worked)
  if not has_worked {
    expect is_accepted(edit line, names[who], "unreport {times}") == not overlaps.is_empty()
    return
  }

  var opening = "You worked {model.period.shown(start, end)}.\n"
  for (from, to) in overlaps {
    opening.add("You had already reported {model.period.shown(from, to)}.\n")
  }

  reply = line.run(names[who], ["report {times}"])
  (warnings, expected) = (lines_from(reply, "Warning"), model.warning(who))
  expect warnings.starts_with(expected) and warnings.count("\n") == Int(not expected.is_empty())
  next = if model.recovering[who][model.now] { "You're recovering" } else { "OK" }
  expect reply.starts_with(opening + warnings + next)
}

// Returns how the warning after her report begins, or "". It stops short of a week's start, as
// several weeks can be the busiest.
fn Model.warning(self, who: Int) -> Text {
  busy = @busy(who)
  for (from, to) in unbroken(@now, min(@now + 168, busy.size), hour => @is_on_call(who, hour)) {
    (start, end) = @stretch_at(busy, from)
    if end - start > @rules.max_stretch {
      return "Warning: {names[who]} would get no rest {@period.shown(start, end)}, and the limit"
    }

    most = busiest_week(busy, numbers(from, to))
    if most > @rules.max_week {
      return "Warning: {names[who]} would have {most}h in the 7 days"
    }
  }

  ""
}

// Restarts the line with all four midwives, or with all but one.
fn restart(edit line: Sample, edit model: Model, without: Int) {
  for who in 0..4 {
    for hour in model.now..model.period.size() { model.left[who][hour] = who == without }
  }

  for edit proposal in model.proposals { proposal.readers = [] }

  line.restart(model.staying().map(who => copy names[who]))
}

// Does what the server does every half minute.
fn lapse(edit line: Sample, edit model: Model) {
  line.state.lapse_overdue_swaps(line.now)
  var waiting = List<Int>()
  for index in 0..model.proposals.size {
    if model.is_late_for(cells_of(model.proposals[index].parts)) {
      model.proposals[index].has_ended = true
    }

    if model.proposals[index].has_ended { continue }
    waiting.push(index + 1)
    expect_shown_as_of_now(edit line, model, index)
  }

  listed = lines_starting(line.send("planner", "swaps"), ["Swap "])
    .filter_map(text => (try text.words().get(1)).to_int())
  expect listed == waiting
}

// ## The roster and its gaps

// Returns the role, start and end of each longest run of hours that are all picked and have one
// holder, by their start. With `by_reason`, a run also ends where its reason for being a gap does.
fn Model.runs(
  self,
  by_reason: Bool = false,
  is_picked: fn(Int, Int) -> Bool,
) -> List<(Int, Int, Int)> {
  var runs = List<(Int, Int, Int)>()
  for role, holders in @holders {
    for hour, who in holders {
      if not is_picked(role, hour) { continue }
      if hour > 0
          and is_picked(role, hour - 1)
          and holders[hour - 1] == who
          and not (by_reason and @reason(role, hour - 1) != @reason(role, hour)) {
        runs[runs.size - 1].2 = hour + 1
      } else {
        runs.push((role, hour, hour + 1))
      }
    }
  }

  runs.sorted_by(run => run.1)
}

// Returns why an hour is uncovered, if it is.
fn Model.reason(self, role: Int, hour: Int) -> Text? {
  who = @holders[role][hour]
  if who == nobody { return "nobody is on" }
  if @left[who][hour] { return "{names[who]} has left" }
  if @away[who][hour] { return "{names[who]} is away" }
  if @recovering[who][hour] { return "{names[who]} is recovering" }
  none
}

fn Model.is_uncovered(self, role: Int, hour: Int) -> Bool { @reason(role, hour) is not none }

// Returns the lines that list the uncovered hours among these, and the sentence with their totals.
fn Model.gaps(self, is_in_window: fn(Int) -> Bool) -> (Text, Text) {
  var lines = "", totals = [0, 0]
  for (role, start, end) in @runs(
    by_reason: true,
    (role, hour) => is_in_window(hour) and @is_uncovered(role, hour),
  ) {
    reason = @reason(role, start) else panic("the hour is uncovered")
    lines.add("Uncovered: {titles[role]} {@period.shown(start, end)}, {reason}.\n")
    totals[role] += 60 * (end - start)
  }

  (lines, "Uncovered minutes: first call {totals[0]}, backup {totals[1]}.")
}

fn expect_same_roster(edit line: Sample, model: Model, from: Int, to: Int) {
  var shifts = ""
  for (role, start, end) in model.runs((_, hour) => from <= hour < to) {
    name = names.get(model.holders[role][start]) else "(nobody)"
    shifts.add("{roles[role].pad_end(7)}{model.period.shown(start, end)} {name}\n")
  }

  (gaps, totals) = model.gaps(hour => from <= hour < to)
  window = "{model.period.typed(from)} {model.period.typed(to)}"
  expect line.send("planner", "roster {window}") == "{shifts}OK {totals}"
  expect line.send("planner", "gaps {window}") == "{gaps}OK {totals}"
  expect line.send("planner", "aways {window}") == model.aways(from, to)
}

fn Model.aways(self, from: Int, to: Int) -> Text {
  var lines = List<Text>()
  for start in from..to {
    for who in @staying() {
      if not @away[who][start] or (start > from and @away[who][start - 1]) { continue }
      end = numbers(start, to).first_where(hour => not @away[who][hour]) else to
      lines.push("Away: {names[who]} {@period.shown(start, end)}\n")
    }
  }

  "{lines.join("")}OK {lines.size} listed."
}

// ## A draft's effects

// Returns her longest stretch, shortest rest and busiest week around these hours, as they're shown.
fn Model.rest_figures(self, who: Int, moved: [Int]) -> List<Text> {
  busy = @busy(who)
  var longest = 0, rests = List<Int>(), previous: (Int, Bool)? = none
  for hour in 0..busy.size {
    if not busy[hour] or hour < (previous?.0 else 0) { continue }
    end = @stretch_at(busy, hour).1
    is_near = moved.any(each => hour - 24 <= each + 1 and each <= end + 24)
    if is_near { longest = max(longest, end - hour) }
    if previous is some((home, was_near))
        and (is_near or was_near or moved.any(each => home <= each < hour)) {
      rests.push(hour - home)
    }

    previous = (end, is_near)
  }

  // A week needs only one minute of the hours, so it can be a minute short of the week beside them.
  week = busiest_week(busy, moved)
  is_busier_beside = busiest_week(busy, moved.flat_map(each => [each - 1, each + 1])) > week
  [
    "{longest}h",
    if rests.min() is some(shortest) and shortest <= 168 { "{shortest}h" } else { "over a week" },
    if is_busier_beside { "{week}h59m" } else { "{week}h" },
  ]
}

fn Model.spread(self) -> Int {
  totals = @staying().map(who => @weekend_hours(who)).sorted()
  totals[totals.size - 1] - totals[0]
}

fn expect_same_effects(reply: Str, before: Model, cells: [Cell]) {
  if cells.is_empty() { return }
  var after = copy before, trial = copy before
  expect reply.contains("The rest rules hold.") == trial.move_cells(cells)

  for cell in cells { after.holders[cell.role][cell.hour] = cell.to }

  if cells.any(cell => after.holders[0][cell.hour] == after.holders[1][cell.hour]) { return }

  weekends = lines_from(reply, "Weekends")
  has_weekend = cells.any(cell => before.period.is_weekend(cell.hour))
  expect weekends.contains("Spread in the team {before.spread()}h -> {after.spread()}h.")
    == has_weekend
  for who, name in names {
    moved = cells.filter(cell => cell.from == who or cell.to == who).map(cell => cell.hour)
    if moved.is_empty() { continue }

    (was, will_be) = (before.rest_figures(who, moved), after.rest_figures(who, moved))
    changes = numbers(0, 3).map(i => "{was[i]} -> {will_be[i]}")
    expect lines_from(reply, "Rest for {name}")
      == "Rest for {name}: longest stretch {changes[0]}, shortest rest {changes[1]}, busiest 7 days {changes[2]}.\n"
    expect weekends.contains("{name} {before.weekend_hours(who)}h -> {after.weekend_hours(who)}h")
      == has_weekend
  }
}

// A waiting swap's figures are about the hours that would move now, if its givers still have them.
fn expect_shown_as_of_now(edit line: Sample, model: Model, index: Int) {
  cells = cells_of(model.proposals[index].parts).filter(cell => cell.hour >= model.now)
  if cells.all(cell => model.holders[cell.role][cell.hour] == cell.from) {
    expect_same_effects(line.run("planner", ["show {index + 1}"]), model, cells)
  }
}

// ## The dialogues

fn Model.weekend_hours(self, who: Int) -> Int {
  numbers(0, @period.size()).count(hour => @period.is_weekend(hour) and @is_on_call(who, hour))
}

fn Model.next_duty(self, who: Int) -> List<Int> {
  duties = numbers(@now, @period.size())
    .split_where(hour => not @is_on_call(who, hour))
    .filter(duty => not duty.is_empty())
  tired = duties.filter(duty => duty.any(hour => @recovering[who][hour]))
  if tired.is_empty() { copy (duties.first() else []) } else { tired.flat_map(duty => copy duty) }
}

data Choice { to: Int, role: Int, start: Int, end: Int, fills: Int, week: Int }

// Tries every piece of the duty on a colleague, and returns the best that she may take.
fn Model.best_choice(self, holder: Int, to: Int, duty: [Int]) -> Choice? {
  var choices = List<Choice>()
  for (role, first, last) in @runs(
    (role, hour) => @holders[role][hour] == holder and duty.has(hour)
  ) {
    for start in first..last {
      var busy = @busy(to)
      for end in start + 1..=last {
        busy[end - 1] = true
        hours = numbers(start, end)
        if @is_on_call(to, end - 1) or not @is_rested(to, busy, hours) { break }
        fills = hours.count(hour => @is_uncovered(role, hour))
        choices.push(Choice { to, role, start, end, fills, week: busiest_week(busy, hours) })
      }
    }
  }

  choices.min_by(choice => (-choice.fills, choice.start - choice.end, choice.start))
}

// Expects a reply to rank the colleagues and list the gaps as the model does, and returns that
// ranking.
fn expect_same_choices(reply: Str, model: Model, holder: Int, duty: [Int]) -> List<Choice> {
  has_weekend = duty.any(hour => model.period.is_weekend(hour))
  choices = model.staying()
    .filter_map(to => model.best_choice(holder, to, duty))
    .sorted_by(
      choice => (
        -choice.fills,
        choice.start - choice.end,
        Int(has_weekend) * model.weekend_hours(choice.to),
        choice.week,
      )
    )

  var expected = ""
  for index, choice in choices {
    Choice { to, role, start, end, fills, week } = choice
    expected.add(
      "Choice {index + 1}: {names[to]}, {titles[role]} {model.period.shown(start, end)}."
    )
    expected.add(" Fills {fills}h uncovered, busiest 7 days {week}h")
    if has_weekend { expected.add(", weekends so far {model.weekend_hours(to)}h") }
    expected.add(".\n")
  }

  (gaps, totals) = model.gaps(hour => duty.has(hour))
  expect lines_from(reply, "Choice") == expected
  expect lines_from(reply, "Uncovered") == gaps and reply.contains(totals)
  choices
}

// Returns the lines with this first word, each with its newline.
fn lines_from(reply: Str, first_word: Str) -> Text {
  lines_starting(reply, [first_word]).map(text => "{text}\n").join("")
}

fn recover(edit line: Sample, edit model: Model, who: Int) {
  reply = line.run(names[who], ["swap", "cancel", "recover"])
  duty = model.next_duty(who)
  is_open = model.recovering[who][model.now] and not duty.is_empty()
  expect reply.contains("Next duty") == is_open
  if is_open { pick_and_propose(edit line, edit model, who, duty, reply) }
}

fn pick_and_propose(edit line: Sample, edit model: Model, who: Int, duty: [Int], opening: Str) {
  var if_agreed = copy model, parts = List<List<Cell>>(), reply = copy opening
  loop {
    choices = expect_same_choices(reply, if_agreed, who, duty)
    if choices.is_empty() or Sim.below(4) == 0 { break }

    Choice { to, role, start, end, .. } = sim.one_of(choices)
    part = numbers(start, end).map(hour => Cell { role, hour, from: who, to, deadline: end - 1 })
    expect if_agreed.move_cells(part)
    parts.push(part)
    reply = line.run(names[who], ["pick {names[to]}"])
  }

  send_draft(edit line, edit model, who, parts)
}

// The midwife, or the planner for her, types `away`, `unaway` or `cover` for some hours ahead.
fn mark_or_cover(edit line: Sample, edit model: Model, who: Int, verb: Str) {
  start = model.now + Sim.below(min(model.period.size() - model.now, 12))
  end = min(start + 1 + Sim.below(if verb == "away" { 6 } else { 16 }), model.period.size())
  times = "{model.period.typed(start)} {model.period.typed(end)}"
  is_planner = Sim.below(3) == 0
  (user, request) = if is_planner {
    (Name("planner"), "{verb} {names[who]} {times}")
  } else {
    (copy names[who], "{verb} {times}")
  }

  if verb == "unaway" {
    expect is_accepted(edit line, user, request) == model.away[who][start..end].has(true)
    for hour in start..end { model.away[who][hour] = false }
    return
  }

  duty = numbers(start, end).filter(hour => model.is_on_call(who, hour))
  is_news = verb == "away" and duty.any(hour => not model.away[who][hour])
  if verb == "away" {
    for hour in start..end { model.away[who][hour] = true }
  }

  readers = model.staying().map(each => copy names[each]) + ["planner"]
  for reader in readers { _ = line.state.notices.clear(reader, Int.max_value()) }

  reply = line.run(user, [request])
  warning = "{names[who]} is away, so {duty.size}h of her duty is uncovered. Type: gaps {times}\n"
  for reader in readers {
    warnings = line.state.notices.after(reader, 0).count(((_, text)) => text.ends_with(warning))
    expect warnings == Int(is_news and reader != user)
  }

  expect lines_from(reply, "To cover")
    == model
      .runs((role, hour) => model.holders[role][hour] == who and duty.has(hour))
      .map(((role, from, to)) => "To cover: {titles[role]} {model.period.shown(from, to)}\n")
      .join("")
  if duty.is_empty() { return }

  if is_planner {
    _ = expect_same_choices(reply, model, who, duty)
  } else {
    pick_and_propose(edit line, edit model, who, duty, reply)
  }
}

// ## Comparing

// Takes 260 random steps, in which this many hours pass.
fn compare(period: Period, rules: Rules, hours: Int) {
  var line = Sample {}, model = Model(period, rules)
  line.practice.rules = rules
  midnight = calendar.parse_time(period.typed(0))
  for step in 1..=260 {
    model.now = 6 + (step - 1) * hours / 260
    line.now = midnight + 60 * model.now
    who = sim.one_of(model.staying())
    match Sim.below(38) {
      0..=6 => plan_or_unplan(edit line, edit model, Sim.below(4))
      7..=11 => propose(edit line, edit model, who)
      12..=14 => report_or_unreport(edit line, edit model, who)
      15 => lapse(edit line, edit model)
      16..=18 => recover(edit line, edit model, who)
      19 => restart(edit line, edit model, if model.staying().size == 4 { who } else { nobody })
      20..=23 =>
        mark_or_cover(edit line, edit model, who, sim.one_of(["away", "away", "unaway", "cover"]))
      24..=26 => withdraw(edit line, edit model, who)
      else => answer(edit line, edit model, who)
    }

    if step % 40 == 20 {
      expect_same_roster(edit line, model, 0, period.size())
      expect_same_roster(edit line, model, Sim.below(model.now), model.now + Sim.below(8))
    }
  }
}

test "the line accepts what the model does, and has the same roster and gaps, on two busy days" {
  set_time_limit(120s)
  simulate(() => compare(model_clock.two_days(), tight, 29))
}

test "the line agrees with the model on two busy days when the rest rules are seldom in the way" {
  set_time_limit(120s)
  simulate(() => compare(model_clock.two_days(), Rules {}, 29))
}

// Settings that a few shifts of a few hours run into.
type Short = Int where 1 <= it <= 4
type Long = Int where 4 <= it <= 14
type Weekly = Int where 20 <= it <= 40

data Limits {
  max_stretch: Long,
  min_rest: Short,
  max_week: Weekly,
  long_night: Short,
  recovery: Long,
}

test "the line agrees with the model for over a week, in which the clocks change" (
  is_spring: Bool,
  limits: Limits,
) {
  set_time_limit(120s)
  Limits { max_stretch, min_rest, max_week, long_night, recovery } = limits
  period = if is_spring { model_clock.spring() } else { model_clock.autumn() }
  compare(period, Rules { max_stretch, min_rest, max_week, long_night, recovery }, 220)
}
