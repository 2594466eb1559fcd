// Prints a fingerprint of the package's answers for each of many large networks. With `--compare`,
// it also compares the answers with a plain version's, and fails at the first that differs.
// With `--largest`, it takes a few that are larger still. With `--circles`, it does the circles
// instead of the basics, and with `--suggest-in`, the suggestions for circles.
import cores
import ./basics
import ./cases { Case }
import ./circles
import ./comparing { Differs }
import ./suggest_in

type Job = basics | circles | suggest_in

fn report(case: Case, job: Job, is_compared: Bool) -> Text {
  links = case.links()
  {
    match job {
      :basics => "{case}: {basics.run(links, is_compared)}"
      :circles => "{case}: {circles.run(links, is_compared)}"
      :suggest_in => "{case}: {suggest_in.run(links, is_compared)}"
    }
  } catch Differs(e) {
    fail Differs { answer: "{case}: {e.answer}" }
  }
}

fn main() -> u8 {
  args = Env.args().map(arg => "{arg}")
  job: Job = match args.filter(arg => arg != "--compare" and arg != "--largest") {
    [] => :basics
    ["--circles"] => :circles
    ["--suggest-in"] => :suggest_in
    else => {
      Log.line("usage: scale [--compare] [--largest] [--circles | --suggest-in]")
      return 2
    }
  }

  chosen = if args.has("--largest") { cases.largest() } else { cases.usual() }

  // The plain version has one core for each network. By itself, the package gets them all.
  lines = if args.has("--compare") {
    cores.map(chosen, case => report(case, job, true))
  } else {
    chosen.map(case => report(case, job, false))
  }

  for line in lines { Console.print(line) }

  0
}
