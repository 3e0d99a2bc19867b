// Plays a scenario in a simulated world.
import ./agreement { is_in_sync, keeps_field, keeps_used_field, stays_quiet }
import ./book { Refusal }
import ./card { Field }
import ./matching { Mismatch }
import ./report { cards_report, enrollment_report, report }
import ./scenario { Command, LineError, Scenario }
import ./world { Misuse, World }

// Prints a report for each `show`, and one at the end unless the scenario ends with one.
pub fn play<E>(scenario: Scenario, seed: Int, print: fn(Str) fails E) {
  var world = World(scenario.books, seed)
  for at, step in scenario.steps {
    perform(edit world, step.command) catch e {
      message: Text = match e {
        Refusal(refusal) => refusal.message
        Misuse(misuse) => misuse.message
        Mismatch(mismatch) => mismatch.message()
      }

      fail LineError { line: step.line, message }
    }

    if step.command is :enroll(_, _, _) { print("{enrollment_report(world)}\n") }
    shown = match step.command {
      :show => report(world)
      :show_cards => cards_report(world)
      else => continue
    }

    if at == scenario.steps.size - 1 { return print(shown) }
    print("{shown}\n")
  }

  print(report(world))
}

pub fn perform(edit world: World, command: Command) {
  claim every id: Text {
    if is_in_sync(old world.sites, id)
        and not command.edits(id)
        and not command.enrolls()
        and not command.sets_limits() {
      stays_quiet(old world.sites, world.sites, id)
    }
  }

  claim every id: Text {
    every field: Field {
      command.touches(id, field)
        or if command.enrolls() {
          keeps_used_field(old world.sites, world.sites, id, field)
        } else {
          keeps_field(old world.sites, world.sites, id, field)
        }
    }
  }

  match command {
    :apply(at, id, change) => world.apply(at, id, change)
    :faults(network, crash_chance) => {
      world.set_faults(network)
      world.crash_chance = crash_chance
    }
    :crash(at, point) => world.crash(at, point)
    :restart(at) => world.restart(at)
    :enroll(at, from, given) => world.enroll(at, from, given)
    :wipe(at) => world.wipe(at)
    :set_limits(at, limits) => world.set_limits(at, limits)
    :cut(a, b) => world.cut(a, b)
    :mend(a, b) => world.mend(a, b)
    :run(ticks) => world.run(ticks)
    :settle => world.settle()
    :show | :show_cards => {}
  }
}
