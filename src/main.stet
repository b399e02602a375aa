// subcard [PLAN]
//
// Prints the substitution cards for a coach's plan, and each child's minutes.
import cli
import io
import system
import ./card { Card, OverLimit }
import ./plan { Plan }
import ./plan_file
import ./printout
import ./verify

// Prints a plan's substitution cards, and each child's minutes.
data Options {
  file: cli.File?,  // the plan, as CSV; without it, standard input is read
}

Options is cli.Cli { file as "PLAN" }

table Exit   | code: u8 {
  over_limit | 1
  bad_plan   | 2
  no_card    | 3
}

type Failure { exit: Exit, lines: List<Text> }

fn failure(exit: Exit, line: Str) -> Failure { Failure { exit, lines: [line] } }

fn read_plan(file: cli.File?) -> Plan {
  bytes = io.reader_or_stdin(file?.path()).read_all() catch e { fail failure(:bad_plan, "{e}") }
  text = bytes.utf8() else fail failure(:bad_plan, "the plan has to be saved as CSV in UTF-8")
  plan_file.parse(text) catch mistake {
    place = if mistake.line is some(line) { "line {line}: " } else { "" }
    fail failure(:bad_plan, place + mistake.message)
  }
}

fn refusal(plan: Plan, over: OverLimit) -> Failure {
  lines = over.children.map(child => {
    times = plan.reentries(child).with_noun("time", "times")
    "{plan.squad[child]} would reenter {times}, and the limit is {over.limit}"
  })

  Failure { exit: :over_limit, lines }
}

fn run(options: Options) {
  plan = read_plan(options.file)
  written = Card.write(plan) catch over { fail refusal(plan, over) }
  text = printout.of(written)
  verify.check(plan, text) catch e { fail failure(:no_card, e.message()) }
  io.write_stdout(text) catch e { fail failure(:no_card, "the output is incomplete: {e}") }
}

// What's printed is the very text that the old reader replayed, for the plan that was read.
claim before io.write_stdout(printed) {
  any read_plan(_) returned planned {
    Card.write(planned) returned _ and any verify.check(checked, text) returned _ {
      checked == planned and text.bytes == printed
    }
  }
}

// Nothing else is printed, apart from the help.
claim never uses Stdout except [io.write_stdout, cli.read, cli.report]

fn main() -> u8 {
  options = cli.read<Options>("subcard") catch e { return cli.report(e) }
  run(options) catch failed {
    for line in failed.lines { Log.line("subcard: {system.unquoted_line(line)}") }
    return failed.exit.code
  }

  0
}
