// Compares the real main with a simple model of the rules for paying and refusing.
import time
import server/scenarios { move_clock, start_command, wait }
import ./office { column, in_office, names_in, open_list, run_form, scan }

const window_days = 6
const window = "--retention-days {window_days}"

// A decision is about the item that's this far from the newest one.
type Back = Int where 0 <= it <= 2

// A return reaches the file at the next `bounces` or `keyed_in`, so a copy can come back before it.
type Event =
  | lands
  | bounces
  | bounces_and_lands
  | keyed_in
  | todays_date_keyed_in
  | pay(Back)
  | refuse(Back)
  | four_days_pass
  | killed

type Events = List<Event> where it.size <= 16

// The model tells the order of things by their steps, and their age by days. It has one check.
data ModelItem { name: Text, step: Int, day: Int, decision: Text? = none }

// The steps at which a return may have come, from `first` to `last`.
data ModelReturn { first: Int, last: Int }

// A date has the steps of every other row of its day, and is the same return as each of them.
fn ModelReturn.is_apart_from(self, other: ModelReturn) -> Bool {
  @last < other.first or other.last < @first
}

// The steps at which an item came in and was paid.
data ModelPayment { seen: Int, paid: Int }

// Each day begins at a multiple of this, and has fewer steps.
const steps_per_day = 1000

data Model {
  step: Int = 100,
  day: Int = 0,
  active_day: Int = 0,
  payments: List<ModelPayment> = [],
  keyed_returns: List<ModelReturn> = [],
  items: List<ModelItem> = [],
  paid_files: List<Text> = [],
}

// Each payment after the first needs a return of its own.
fn Model.is_payable(self, step: Int) -> Bool {
  match @payments {
    [] => true
    [first] => @returns_between(first.paid, step).size > 0
    [first, second] => @returns_between(first.paid, second.seen).any(used => {
      @returns_between(second.paid, step).any(other => other.is_apart_from(used))
    })
    else => false
  }
}

// Returns those that may have come after `start`, and no later than `end`.
fn Model.returns_between(self, start: Int, end: Int) -> List<ModelReturn> {
  @keyed_returns.filter(returned => max(start + 1, returned.first) <= min(end, returned.last))
}

fn Model.pay(edit self, name: Str, seen: Int) {
  @payments.push(ModelPayment { seen, paid: @step })
  @paid_files.push(name)
  @active_day = @day
}

fn Model.land(edit self) {
  if @day - @active_day > window_days { @payments.clear() }
  @active_day = @day
  if @is_payable(@step) {
    @pay("{@step}", @step)
  } else {
    @items.push(ModelItem { name: "{@step}", step: @step, day: @day })
  }
}

// Returns the words of the denial, or none if the decision is made.
fn Model.decide(edit self, position: Int, decision: Str) -> Text? {
  item = @items[position]
  if @day - item.day > window_days { return "not open" }
  if item.decision is some(earlier) { return "already {earlier}" }
  if decision == "paid" {
    if @payments.size == 3 { return "three times" }
    if not @is_payable(item.step) { return "no return" }
    @pay(item.name, item.step)
  }

  @items[position].decision = decision
  none
}

fn Model.open_list(self) -> List<Text> {
  @items.filter(item => item.decision is none and @day - item.day <= window_days).map(item => {
    "{item.name} {@payments.size} {if @is_payable(item.step) { "yes" } else { "no" }}"
  })
}

// Runs the decision, if there's such an item.
fn decide(edit model: Model, back: Int, form: Str, decision: Str) {
  position = model.items.size - 1 - back
  if position < 0 { return }
  name = model.items[position].name
  path = column("review", "file").first_where(file => file.ends_with("/{name}"))
    else panic("it's listed")
  decided = run_form("{form} {path} --by Ann {window}")
  if model.decide(position, decision) is some(words) {
    expect decided.exit_code == 1 and decided.stderr.contains(words)
  } else {
    expect decided.exit_code == 0 and decided.stdout == "{decision} {path}\n"
  }
}

// Every story begins with a payable item, since few would reach one by chance.
fn opening(is_dated: Bool) -> List<Event> {
  if is_dated {
    [:lands, :lands, :todays_date_keyed_in]
  } else {
    [:lands, :bounces_and_lands, :keyed_in]
  }
}

test "any day's work beside a watch matches a simple model" (events: Events, is_dated: Bool)
    with scenarios {
  set_time_limit(120s)
  in_office(() => {
    command = "{office.arguments} {window}"
    var watch = start_command(command), model = Model {}, unkeyed = List<(Int, Text)>()
    wait(5s)
    for event in opening(is_dated) + events {
      model.step += 1
      if event is :bounces | :bounces_and_lands {
        unkeyed.push((model.step, office.return_keyed_late(70)))
      }

      match event {
        :lands | :bounces_and_lands => {
          scan("{model.step}", 70)
          wait(3s)
          model.land()
        }
        :bounces | :keyed_in => for (step, row) in replace(edit unkeyed, []) {
          office.key_in(row)
          model.keyed_returns.push(ModelReturn { first: step, last: step })
        }
        :todays_date_keyed_in => {
          office.key_in_return(70, "{time.date(Clock.now())}", "R01")
          first = model.day * steps_per_day
          model.keyed_returns.push(ModelReturn { first, last: first + steps_per_day - 1 })
        }
        :pay(back) => decide(edit model, back, "--pay", "paid")
        :refuse(back) => decide(edit model, back, "--refuse", "refused")
        :four_days_pass => {
          move_clock(24h * 4)
          model.day += 4
          model.step = model.day * steps_per_day
        }
        :killed => {
          watch.signal(:kill)
          _ = watch.wait_for_exit(1s)
          watch = start_command(command)
          wait(5s)
        }
      }

      expect open_list(window) == model.open_list()
    }

    expect names_in("out/passed") == model.paid_files.join(" ")
    expect column("decisions", "item").size == model.items.count(item => item.decision is not none)
  })
}
