// Moves phone subscribers from the old record system to the new one. README.md says how to run it.
import cli
import client
import io
import ./groups
import ./old_system

// Lists the groups of linked lines.
data Options is cli.Cli {}

fn run() {
  for group in groups.find(old_system.connect().lines()) {
    io.write_stdout("{group.lines.map(line => line.number).join(" ")}\n")
  }
}

fn main() -> u8 {
  _ = cli.read<Options>("cutover") catch e { return cli.report(e) }
  with Http = client.new_pool(quiet: true) {
    run() catch e { return io.report(2, "cutover: {e}") }
  }

  0
}
