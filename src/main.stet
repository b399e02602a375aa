// subcard [PLAN]
//
// Prints the substitution cards for a coach's plan, and each child's minutes.
import cli
import io
import system
import ./card { Breach, Card, OverLimit, are_breaches, breaks_limit, is_over_limit }
import ./lineup { Child }
import ./plan { Plan, Span }
import ./plan_file
import ./printout
import ./verify

// Prints a plan's substitution cards, and each child's minutes.
data Options {
  file: cli.File?,  // the plan, as CSV; without it, standard input is read
}

Options is cli.Cli { file as "PLAN" }

table Exit   | code: u8 {
  over_limit | 1
  bad_plan   | 2
  no_card    | 3
}

type Failure { exit: Exit, lines: List<Text> }

fn failure(exit: Exit, line: Str) -> Failure { Failure { exit, lines: [line] } }

fn read_plan(file: cli.File?) -> Plan {
  // The plan is parsed from all that was read.
  claim if succeeds {
    any io.Reader.read_all(_, _) returned contents {
      any plan_file.parse(source) returned plan { source.bytes == contents and plan == result }
    }
  }

  bytes = io.reader_or_stdin(file?.path()).read_all() catch e { fail failure(:bad_plan, "{e}") }
  text = bytes.utf8() else fail failure(:bad_plan, "the plan has to be saved as CSV in UTF-8")
  plan_file.parse(text) catch mistake {
    place = if mistake.line is some(line) { "line {line}: " } else { "" }
    fail failure(:bad_plan, place + mistake.message)
  }
}

fn refusal(plan: Plan, over: OverLimit) -> Failure {
  proved require are_breaches(over.breaches, plan)
  claim names_those_over(result.lines, plan)
  claim result.exit == :over_limit and result.lines.size == over.breaches.size
  claim every n, breach in over.breaches {
    is_line_for(result.lines[n], plan, breach.child, breach.span)
  }

  Failure { exit: :over_limit, lines: over.breaches.map(breach => describe(plan, breach)) }
}

fn describe(plan: Plan, breach: Breach) -> Text {
  claim is_line_for(result, plan, breach.child, breach.span)

  periods = plan.reentry_periods(breach.child, breach.span)
  times = periods.size.with_noun("time", "times")
  place = if breach.span.half is some(half) { " in half {half}" } else { "" }
  "{plan.squad[breach.child]} would reenter {times}{place}, "
    + "and the limit is {breach.limit} ({listed(periods)})"
}

// As the card numbers them.
fn listed(periods: [Size]) -> Text {
  numbers = periods.map(period => "{period + 1}").join(", ")
  if periods.size == 1 { "period {numbers}" } else { "periods {numbers}" }
}

// The line names the child, and the half if the span is one.
spec fn is_line_for(line: [u8], plan: Plan, child: Child, span: Span) -> Bool {
  opaque

  name = plan.squad.get(child) else return false
  count = plan.reentries_until(child, span, span.until)
  times = decimal_with_commas(count) + if count == 1 { " time".bytes } else { " times".bytes }
  place = if span.half is some(half) { " in half ".bytes + decimal(half) } else { [] }
  (name.bytes + " would reenter ".bytes + times + place + ", ".bytes).is_prefix_of(line)
}

// There's a line for each child and each limit that they break, and no other line.
spec fn names_those_over(lines: [Text], plan: Plan) -> Bool {
  opaque

  misses_nobody = every child in 0..plan.squad.size {
    every span in plan.spans() {
      not is_over_limit(plan, child, span)
        or lines.any(line => is_line_for(line, plan, child, span))
    }
  }

  misses_nobody and every line in lines {
    any child in 0..plan.squad.size {
      any span in plan.spans() {
        is_over_limit(plan, child, span) and is_line_for(line, plan, child, span)
      }
    }
  }
}

fn run(options: Options) {
  claim if fails Failure { exit: :over_limit, lines } {
    any read_plan(_) returned plan { names_those_over(lines, plan) }
  }

  plan = read_plan(options.file)
  written = Card.write(plan) catch over { fail refusal(plan, over) }
  text = printout.of(written)
  verify.check(plan, text) catch e { fail failure(:no_card, e.message()) }
  io.write_stdout(text) catch e { fail failure(:no_card, "the output is incomplete: {e}") }
}

// What's printed is the very text that the old reader replayed, for the plan that was read.
claim before io.write_stdout(printed) {
  any read_plan(_) returned planned {
    Card.write(planned) returned _ and any verify.check(checked, text) returned _ {
      checked == planned and text.bytes == printed
    }
  }
}

// It's also the printout of a Card, unaltered, so it has the instructions that the proofs are
// about.
claim before io.write_stdout(printed) {
  any Card.write(_) returned card {
    any printout.of(written) returned text { written == card and text.bytes == printed }
  }
}

// Nothing else is printed, apart from the help.
claim never uses Stdout except [io.write_stdout, cli.read, cli.report]

fn main() -> u8 {
  // Just the plans that are over a limit are refused for it, and the children are named.
  claim (result == 1) == any read_plan(_) returned plan { breaks_limit(plan) }
  claim if result == 1 {
    any read_plan(_) returned plan {
      any report(failed) returned _ { names_those_over(failed.lines, plan) }
    }
  }

  // Any other plan's card is printed, unless its check fails.
  claim after read_plan(_) returned plan {
    breaks_limit(plan) or io.write_stdout called or verify.check failed _
  }

  claim if read_plan called { (result == 0) == io.write_stdout returned _ }

  options = cli.read<Options>("subcard") catch e { return cli.report(e) }
  run(options) catch failed { return report(failed) }
  0
}

fn report(failed: Failure) -> u8 {
  claim Log.line.calls.size == failed.lines.size
  claim every line in failed.lines {
    any complain(said) returned _ { said == line }
  }

  for line in failed.lines { complain(line) }
  failed.exit.code
}

fn complain(line: Str) { Log.line("subcard: {system.unquoted_line(line)}") }
