// Runs the checks beside it, and prints what's wrong. pages.stet is a program of its own, so that
// the two can run side by side.
//
// They read one thread's CPU time, which a busy machine hardly changes, so set STET_CORES to 1.
import ./circles
import ./cliques
import ./hubs
import ./tags

fn main() -> u8 {
  problems = hubs.problems() + tags.problems() + cliques.problems() + circles.problems()
  for problem in problems { Console.print(problem) }
  if problems.is_empty() { 0 } else { 1 }
}
