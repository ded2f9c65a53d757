// The command that drives the library.
import cli
import io
import system
import /commitments { Request }

// Plans how to retire leased links, from a request in JSON.
data Options {
  file: cli.File?,  // the request, which is otherwise read from standard input
  json: Bool,       // print the plan as JSON
}

Options is cli.Cli { file as "FILE" }

fn report_error(exit_code: u8, message: Str) -> u8 {
  io.report(exit_code, "commitments: {system.unquoted_line(message)}")
}

fn main() -> u8 {
  options = cli.read<Options>("commitments") catch e { return cli.report(e) }
  input = io.reader_or_stdin(options.file?.path()).read_all() catch e {
    return report_error(2, "{e}")
  }

  request = Request.from_json(input) catch e { return report_error(1, commitments.explain(e)) }
  plan = commitments.plan(request) catch e { return report_error(1, "{e}") }
  output = if options.json { plan.to_json() } else { commitments.render(plan) }
  io.write_stdout(output) catch e { return report_error(3, "the output is incomplete: {e}") }

  0
}
