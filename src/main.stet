// The lanepack command, which drives the ferry library from JSON files.
import cli
import ferry { Description, Sailing }
import io
import json
import system

// Reads the description of a sailing.
data Options { sailing: cli.File }

Options is cli.Cli { sailing as "SAILING" }

// An input file that can't be used, with the message for the user.
data BadInput { message: Text }

fn read_json<T: json.Json + Owned>(file: cli.File) -> T {
  contents = io.read(file.path()) catch e { fail BadInput { message: e.unquoted() } }
  json.decode_strict<T>(contents) catch e { fail BadInput { message: "{file}: {e}" } }
}

fn read_sailing(file: cli.File) -> Sailing {
  description = read_json<Description>(file)
  Sailing(description) catch e { fail BadInput { message: "{file}: {e}" } }
}

fn main() -> u8 {
  options = cli.read<Options>("lanepack") catch e { return cli.report(e) }
  sailing = read_sailing(options.sailing) catch e {
    return io.report(2, "lanepack: {system.unquoted_line(e.message)}")
  }

  Console.print("{sailing.vehicles.size.with_noun("vehicle", "vehicles")} booked")
  0
}
