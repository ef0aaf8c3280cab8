// Integrates each formula on the command line with respect to x, and prints how. With none, it
// shows some examples.

import antiderivative

const examples: List<Text> = [
  "3*x^2 - x/2",
  "x*cos(x^2)",
  "x^n",
  "x*ln(x)",
  "exp(x)*sin(x)",
  "1/x + exp(x^2)",
]

fn show(text: Str) {
  answer = antiderivative.integrate(antiderivative.parse(text), "x")
  Console.print("The integral of {text} is {answer}")
  for part in answer.unsolved() { Console.print("Not solved: {part}") }
  Console.print("\n{answer.derivation}\n")
}

fn main() {
  given = Env.args().map(argument => "{argument}")
  for text in if given.is_empty() { examples } else { given } { show(text) }
}
