// The command line: reads the files, calls the other modules and prints what they say.
import cli
import io
import printf
import system
import ./ambiguity
import ./building
import ./carrying
import ./conversion { Revision }
import ./decoding
import ./mixing { Job }
import ./plan { Plan }
import ./plan_file
import ./refusal { Refusal }
import ./scheme { Label, Scheme, shown_code, typed_code }
import ./scheme_file
import ./sheet { Sheet }
import ./syntax { Mistake }
import ./wording

// Works with configurable part numbers.
data Options { command: Command }

Options is cli.Cli { command as "COMMAND" }

type Command =
  | check(scheme: cli.File)                       // check that no code can be read two ways
  | decode(scheme: cli.File, codes: List<Text>)   // explain codes, or else each line of input
  | build(scheme: cli.File, choices: List<Text>)  // make a code from choices such as top=glass
  // carry codes over to a revised scheme
  | convert(old_scheme: cli.File, new_scheme: cli.File, codes: List<Text>, JobOptions)
  // convert the code in each row of a CSV sheet, from standard input
  | carry(old_scheme: cli.File, new_scheme: cli.File, JobOptions, SheetOptions)

// The options that `convert` and `carry` share.
data JobOptions {
  // swap a choice, as in finish=cherry:finish=walnut, or drop it if NEW is empty
  replace: List<Text>,
  plan: cli.File?,  // a file that says what to change, and on which desks
  mixed: Bool,      // let codes that are already in the new scheme pass through
}

JobOptions is cli.Cli { replace as "--replace OLD:NEW" }

data SheetOptions {
  column: Text = "part",  // the heading that the codes are under
  summary: Bool,          // print counts, and the reasons for refusal, in place of the sheet
}

SheetOptions is cli.Cli { column as "--column NAME" }

// The command couldn't be tried at all, as opposed to being refused by the scheme.
type BadInput { message: Text }

fn parse_file<T: Owned>(file: cli.File, parse: fn(Str) -> T fails Mistake) -> T {
  text = io.read_text(file.path()) catch e { fail BadInput { message: e.unquoted() } }
  parse(text) catch e {
    fail BadInput { message: "{file.text()}:{e.line}: {e.message}" }
  }
}

fn load(file: cli.File) -> Scheme { parse_file(file, scheme_file.parse) }

// Schemes and codes are other people's text, which mustn't be able to control the terminal.
fn print(line: Str) { Console.print(printf.replace_control_chars(line)) }

fn complain(message: Str) { Log.line("partno: {system.unquoted_line(message)}") }

fn print_details(lines: [Text]) {
  for line in lines { print("  {line}") }
}

// Prints the answer for each code, or for each line of standard input if there are none. A refusal
// doesn't stop the rest, but makes the exit code 1.
fn answer_each(codes: [Text], answer: fn(Str) fails Refusal) -> u8 {
  var refused = false
  for code in codes {
    if not answer_one(code, answer) { refused = true }
  }

  if codes.is_empty() {
    io.each_stdin_line(line => {
      if not line.trim().is_empty() and not answer_one(line, answer) { refused = true }
    }) catch e {
      fail BadInput { message: e.unquoted() }
    }
  }

  if refused { 1 } else { 0 }
}

fn answer_one(typed: [u8], answer: fn(Str) fails Refusal) -> Bool {
  code = typed_code(typed)
  answer(code) catch refusal {
    print("{shown_code(code)} is refused")
    print_details(wording.reasons(refusal))
    return false
  }

  true
}

fn run_decode(scheme: Scheme, codes: [Text]) -> u8 {
  answer_each(codes, code => {
    picks = decoding.decode(scheme, code)
    print(shown_code(code))
    print_details(wording.explanation(picks))
  })
}

fn parse_label(text: Str) -> Label {
  Label.parse(text) else fail BadInput { message: "expected SEGMENT=CHOICE, but found `{text}`" }
}

// Only a code goes to standard output, so a script can't take a refusal for one.
fn run_build(scheme: Scheme, choices: [Text]) -> u8 {
  wanted = choices.map(choice => parse_label(choice))
  part = building.build(scheme, wanted) catch refusal {
    for reason in wording.reasons(refusal) { complain(reason) }
    return 1
  }

  print(shown_code(part.code))
  0
}

fn load_job(old_file: cli.File, new_file: cli.File, options: JobOptions) -> Job {
  old_scheme = load(old_file)
  new_scheme = load(new_file)
  replacements = plan_file.parse_replacements(old_scheme, new_scheme, options.replace) catch e {
    fail BadInput { message: e.message }
  }

  var plan = Plan { replacements }

  // The file's lines go after each `--replace`, which outranks them and is reported first.
  if options.plan is some(file) {
    written = parse_file(file, text => plan_file.parse(old_scheme, new_scheme, text))
    plan = Plan { ..written, replacements: plan.replacements + written.replacements }
  }

  Job { revision: Revision { old_scheme, new_scheme, plan }, mixed: options.mixed }
}

fn run_convert(job: Job, codes: [Text]) -> u8 {
  answer_each(codes, code => {
    match job.update(code) {
      :current => print("{shown_code(code)} is current")
      :converted(converted) => {
        print("{shown_code(code)} -> {shown_code(converted.part.code)}")
        print_details(converted.changes.map(wording.change))
      }
    }
  })
}

fn read_sheet(heading: Str) -> Sheet {
  input = io.read_stdin() catch e { fail BadInput { message: e.unquoted() } }
  sheet.parse(input, system.raw_name_bytes(heading)) catch e {
    fail BadInput { message: "line {e.line}: {e.message}" }
  }
}

// The whole sheet is read first, so that a mistake in any row means no output.
fn run_carry(job: Job, options: SheetOptions) -> u8 {
  orders = read_sheet(options.column)
  (statuses, output) = if options.summary {
    summary = carrying.summarize(job, orders)
    (summary.statuses(), summary.report(job.mixed).into_bytes())
  } else {
    answers = carrying.carry(job, orders)

    // The statuses come first, so that the answers can be freed before the sheet is written.
    (answers.map(answer => answer.status), carrying.with_answers(orders, answers).csv())
  }

  io.with_stdout(add => add(output)) catch e { fail BadInput { message: e.unquoted() } }
  if statuses.has(:refused) { 1 } else { 0 }
}

fn run_check(scheme: Scheme) -> u8 {
  claim if result == 0 { ambiguity.is_unambiguous(scheme) }

  found = ambiguity.find(scheme)
  for example in found { print(wording.ambiguity(example)) }
  if not found.is_empty() { return 1 }
  print("ok: no code can be read two ways")
  0
}

fn run(command: Command) -> u8 {
  match command {
    :check(file) => run_check(load(file))
    :decode(file, codes) => run_decode(load(file), codes)
    :build(file, choices) => run_build(load(file), choices)
    :convert(old_file, new_file, codes, options) =>
      run_convert(load_job(old_file, new_file, options), codes)
    :carry(old_file, new_file, options, sheet_options) =>
      run_carry(load_job(old_file, new_file, options), sheet_options)
  }
}

fn main() -> u8 {
  // A second `--plan` would otherwise silently take the place of the first.
  options = cli.read<Options>("partno", reject_repeats: true) catch e { return cli.report(e) }
  run(options.command) catch e {
    complain(e.message)
    2
  }
}
