// Parses a line into a request, and decides who may make it.
import ./calendar { parse_span, Quarter, quarter_of }
import ./hours { day, Minute, Span, week }
import ./refusal { Refusal }
import ./team { Name, Practice, Role }

// Who is asking, and when.
pub data Context { user: Name, now: Minute, practice: read Practice }

// What a user has been shown on one connection.
pub data Seen {
  last_notice: Int = 0,
  // The version of each swap that `show` last gave, by its number. Version 0 is left out.
  swap_versions: Map<Int, Int> = Map(),
}

pub type Request = quit | query(Query) | step(Step) | dialogue(Opening) | command(Command)

// A request that only reads.
pub type Query =
  | help
  | roster(Span)
  | gaps(Span)
  | aways(Span)
  | fairness(Quarter)
  | rules
  | swaps
  | show(swap: Int)

// A request that changes only the user's draft.
pub type Step =
  | open
  | give(to: Name, role: Role, span: Span, may_start_late: Bool)
  | take_over(role: Role, span: Span, may_start_late: Bool)
  | pick(colleague: Name)
  | drop(part: Int)
  | cancel

// A request that opens a dialogue to find cover.
pub type Opening = recover | cover(midwife: Name, span: Span)

// A request that changes what's stored.
pub type Command =
  | plan(midwife: Name, role: Role, span: Span)
  | unplan(midwife: Name, role: Role, span: Span)
  | propose
  | confirm(swap: Int)
  | decline(swap: Int)
  | withdraw(swap: Int, part: Int)
  | clear
  | report(Span)
  | unreport(Span)
  | away(midwife: Name, span: Span)
  | unaway(midwife: Name, span: Span)

// Only the planner plans, and only ahead. Only work that's over is reported, and at most 24 hours
// at a time. Only she or the planner changes a midwife's time away, and only ahead.
pub spec fn Command.is_permitted(self, context: Context) -> Bool {
  match self {
    :plan(_, _, span) | :unplan(_, _, span) =>
      context.user == "planner" and span.start >= context.now
    :report(span) =>
      context.user != "planner" and span.end <= context.now and span.end - span.start <= 24 * 60
    :unreport(span) => context.user != "planner" and span.end <= context.now
    :away(midwife, span) | :unaway(midwife, span) =>
      (context.user == midwife or context.user == "planner") and span.start >= context.now
    :propose | :confirm(_) | :decline(_) | :withdraw(_, _) => context.user != "planner"
    :clear => true
  }
}

type Audience = everyone | midwives | planner

// A word is a command only if it has a row here, so none can skip the check of its audience.
pub table Verb | audience: Audience | arguments: Str      | purpose: Str {
  roster       | :everyone          | "[FROM TO]"         | "who is on call, by default for 7 days"
  gaps         | :everyone          | "[FROM TO]"         | "the uncovered hours, by default for 7 days"
  aways        | :everyone          | "[FROM TO]"         | "who is away, by default for 7 days"
  fairness     | :everyone          | "[DATE]"            | "everyone's weekend hours in a quarter"
  rules        | :everyone          | ""                  | "the practice's rest rules"
  swap         | :midwives          | ""                  | "open a draft of a swap, or review it"
  give         | :midwives          | "NAME ROLE FROM TO" | "in the draft, give hours to a colleague"
  take         | :midwives          | "ROLE FROM TO"      | "in the draft, take hours from whoever has them"
  drop         | :midwives          | "PART"              | "remove a part of the draft"
  cancel       | :midwives          | ""                  | "throw the draft away"
  propose      | :midwives          | ""                  | "agree to the draft, and ask the others in it"
  swaps        | :everyone          | ""                  | "the swaps that are waiting"
  show         | :everyone          | "NUMBER"            | "a swap, and what it would do"
  confirm      | :midwives          | "NUMBER"            | "agree to a swap"
  decline      | :midwives          | "NUMBER"            | "call off a waiting swap that you're in"
  withdraw     | :midwives          | "NUMBER PART"       | "remove a part of a waiting swap that you proposed"
  report       | :midwives          | "FROM TO"           | "report time that you spent working"
  unreport     | :midwives          | "FROM TO"           | "take back work that you reported by mistake"
  away         | :everyone          | "[NAME] FROM TO"    | "mark time away (NAME is for the planner)"
  unaway       | :everyone          | "[NAME] FROM TO"    | "take back time away (NAME is for the planner)"
  recover      | :midwives          | ""                  | "after a long night, find cover for your next duty"
  cover        | :everyone          | "[NAME] FROM TO"    | "find cover for duty then (NAME is for the planner)"
  pick         | :midwives          | "NAME"              | "put one of those replacements in the draft"
  plan         | :planner           | "NAME ROLE FROM TO" | "put a midwife on empty hours"
  unplan       | :planner           | "NAME ROLE FROM TO" | "take a midwife off her hours"
  clear        | :everyone          | ""                  | "forget the notices (*) that you've been shown"
  help         | :everyone          | ""                  | "this list"
  quit         | :everyone          | ""                  | "close the connection"
}

pub fn Verb.is_for(self, user: Name) -> Bool {
  match @audience {
    :everyone => true
    :midwives => user != team.planner
    :planner => user == team.planner
  }
}

pub fn Verb.usage(self) -> Text { "{@name} {@arguments}".trim_end() }

pub fn parse(line: Str, context: Context) -> Request {
  claim if succeeds and result is :command(command) { command.is_permitted(context) }

  words = line.words().list()
  verb = Verb.from_name((words.first() else "").lower_ascii())
    else fail Refusal(:usage, "That isn't a command. Type help for a list.")
  if not verb.is_for(context.user) {
    fail Refusal(:who, "Only the {verb.audience.name} can use {verb.name}.")
  }

  Context { now, practice, .. } = context
  match (verb, words[1..]) {
    (:roster, []) => :query(:roster(Span { start: now, end: now + week }))
    (:roster, [from, to]) => :query(:roster(parse_span(from, to, now)))
    (:gaps, []) => :query(:gaps(Span { start: now, end: now + week }))
    (:gaps, [from, to]) => :query(:gaps(parse_span(from, to, now)))
    (:aways, []) => :query(:aways(Span { start: now, end: now + week }))
    (:aways, [from, to]) => :query(:aways(parse_span(from, to, now)))
    (:fairness, []) => :query(:fairness(quarter_of(now)))
    (:fairness, [date]) => :query(:fairness(quarter_of(calendar.parse_time(date))))
    (:swap, []) => :step(:open)
    (:give, [name, role, from, to]) => :step(
      :give(
        practice.midwife_named(name),
        parse_role(role),
        parse_ahead(from, to, now),
        from == "now",
      )
    )
    (:take, [role, from, to]) =>
      :step(:take_over(parse_role(role), parse_ahead(from, to, now), from == "now"))
    (:drop, [part]) => :step(:drop(parse_number(part)))
    (:cancel, []) => :step(:cancel)
    (:propose, []) => :command(:propose)
    (:swaps, []) => :query(:swaps)
    (:show, [number]) => :query(:show(parse_number(number)))
    (:confirm, [number]) => :command(:confirm(parse_number(number)))
    (:decline, [number]) => :command(:decline(parse_number(number)))
    (:withdraw, [number, part]) => :command(:withdraw(parse_number(number), parse_number(part)))
    (:report, [from, to]) => :command(:report(parse_report(from, to, now)))
    (:unreport, [from, to]) => :command(:unreport(parse_past(from, to, now)))
    (:away, arguments) => {
      (midwife, span) = parse_her_time(verb, arguments, context)
      :command(:away(midwife, span))
    }
    (:unaway, arguments) => {
      (midwife, span) = parse_her_time(verb, arguments, context)
      :command(:unaway(midwife, span))
    }
    (:recover, []) => :dialogue(:recover)
    (:cover, arguments) => {
      (midwife, span) = parse_her_time(verb, arguments, context)
      :dialogue(:cover(midwife, span))
    }
    (:pick, [name]) => :step(:pick(practice.midwife_named(name)))
    (:plan, [name, role, from, to]) =>
      :command(:plan(practice.midwife_named(name), parse_role(role), parse_ahead(from, to, now)))
    // This takes any name, so that a midwife who has left can be taken off.
    (:unplan, [name, role, from, to]) if Name.of(name) is some(midwife) =>
      :command(:unplan(midwife, parse_role(role), parse_ahead(from, to, now)))
    (:rules, []) => :query(:rules)
    (:clear, []) => :command(:clear)
    (:help, []) => :query(:help)
    (:quit, []) => :quit
    else => fail Refusal(:usage, verb.usage())
  }
}

// Reads a midwife's own FROM TO, or the planner's NAME FROM TO.
fn parse_her_time(verb: Verb, arguments: [Str], context: Context) -> (Name, Span) {
  Context { user, now, practice, .. } = context
  match (user == team.planner, arguments) {
    (false, [from, to]) => (user, parse_ahead(from, to, now))
    (true, [name, from, to]) => (practice.midwife_named(name), parse_ahead(from, to, now))
    (false, [_, _, _]) => fail Refusal(:who, "Only the planner can use {verb.name} with a name.")
    (false, _) => fail Refusal(:usage, "{verb.name} FROM TO")
    (true, _) => fail Refusal(:usage, "{verb.name} NAME FROM TO")
  }
}

fn parse_number(word: Str) -> Int {
  word.parse_digits(10) else fail Refusal(:usage, "That isn't a number.")
}

fn parse_role(word: Str) -> Role {
  Role.from_name(word) else fail Refusal(:usage, "A role is first or backup.")
}

fn parse_ahead(from: Str, to: Str, now: Minute) -> Span {
  span = parse_span(from, to, now)
  if span.start < now {
    fail Refusal(:time, "The past can't be changed. Start from now, or later.")
  }

  span
}

fn parse_past(from: Str, to: Str, now: Minute) -> Span {
  span = parse_span(from, to, now, :latest)
  if span.end > now {
    fail Refusal(:time, "Work that's reported has to be over. End at now, or earlier.")
  }

  span
}

// Taking back a span with a mistyped date would erase all the true work in it too.
fn parse_report(from: Str, to: Str, now: Minute) -> Span {
  span = parse_past(from, to, now)
  if span.minutes() > day {
    fail Refusal(:time, "A report covers at most 24h. Check the dates, or report it in parts.")
  }

  span
}
