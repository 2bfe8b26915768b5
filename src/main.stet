// The lanepack command, which drives the ferry library from JSON files.
import cli
import ferry { Description, Plan, Sailing }
import io
import json
import system
import ./report

// Packs vehicles into a ferry's lanes.
data Options { command: Command }

type Command =
  | pack(sailing: cli.File, PackOptions)      // print a plan as JSON
  | check(sailing: cli.File, plan: cli.File)  // print a plan's loading sheet, or else its faults
  // print a plan with no-shows struck off
  | no_show(sailing: cli.File, plan: cli.File, vehicle: Names)

type Names = List<Text> where it.size > 0

data PackOptions {
  effort: ferry.Effort = ferry.default_effort,  // how hard to search on a large sailing
}

Options is cli.Cli { command as "COMMAND" }
PackOptions is cli.Cli { effort as "--effort N" }

// An input file that can't be used, with the message for the user.
data BadInput { message: Text }

fn read_json<T: json.Json + Owned>(file: cli.File) -> T {
  contents = io.read(file.path()) catch e { fail BadInput { message: e.unquoted() } }
  json.decode_strict<T>(contents) catch e { fail BadInput { message: "{file}: {e}" } }
}

fn read_sailing(file: cli.File) -> Sailing {
  description = read_json<Description>(file)
  Sailing(description) catch e { fail BadInput { message: "{file}: {e}" } }
}

// Returns the exit code, which is 0 even with a warning.
fn pack(sailing: Sailing, effort: ferry.Effort) -> u8 {
  packed = ferry.pack_with_warning(sailing, effort)
  Console.print(report.plan_json(packed.plan))
  name = packed.gave_up_on else return 0
  tell(0, "{name} is left ashore, but might have been able to sail; try a larger --effort")
}

// Returns the exit code, which is 1 if the plan isn't safe.
fn check_plan(sailing: Sailing, plan: Plan) -> u8 {
  faults = ferry.find_faults(sailing, plan)
  if not faults.is_empty() {
    Console.print(report.fault_list(faults))
    return 1
  }

  Console.print(report.loading_sheet(sailing, plan))
  0
}

// Returns the exit code, which is 2 for a bad name and 1 if the plan isn't or wouldn't be safe.
fn strike_off(sailing: Sailing, plan: Plan, names: [Text]) -> u8 {
  struck = ferry.strike_off(sailing, plan, names) catch e {
    return match e {
      :no_names | :not_booked(_) => tell(2, "{e}")
      :unsafe_plan(_) | :would_tip(_) => tell(1, "{e}")
    }
  }

  Console.print(report.plan_json(struck))
  0
}

// Prints one line on standard error, and returns the exit code that it's given.
fn tell(code: u8, message: Str) -> u8 {
  io.report(code, "lanepack: {system.unquoted_line(message)}")
}

fn run(command: Command) -> u8 {
  match command {
    :pack(sailing, options) => pack(read_sailing(sailing), options.effort)
    :check(sailing, plan) => check_plan(read_sailing(sailing), read_json<Plan>(plan))
    :no_show(sailing, plan, names) =>
      strike_off(read_sailing(sailing), read_json<Plan>(plan), names)
  }
}

fn main() -> u8 {
  options = cli.read<Options>("lanepack") catch e { return cli.report(e) }
  run(options.command) catch e { tell(2, e.message) }
}
