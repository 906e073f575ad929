import ./groups { balance }
import ./helpers { draw, erase }
import ./tokens { tokenize }

fn check(drawing: Str) {
  text = erase(drawing)
  var faults = List<Fault>()
  spans = find_spans(balance(tokenize(text)).tokens, edit faults)
  expect draw(text, spans, faults) == drawing
}

test "each kind of delimiter makes a formula" {
  check(`«$a$», «\(b\)», «$$c$$» and «\begin{math}d\end{math}»`)
  check(`\emph{«$a$»} «$\$$»`)
}

test "dollar signs that touch are read as TeX reads them" {
  check(`«$a$»«$b$»«$c$»`)
  check(`«$a$»«$$b$$»«$c$»`)
  check(`«$ $» «$$$$»`)
}

test "prose in a formula may hold formulas of its own" {
  check(`«$a \text{ if $b \mbox{ or \(c\)}$ } d$» «$e$»`)
  check(`«$$\ours{$a$$b$}$$»`)
  check(`«$\begin{tabular}{c} $a$ \end{tabular}$»`)
  check(`«$a \text{ if ✗$b}$» «$c$»`)
}

test "an unclosed formula ends at the next delimiter, or with its group" {
  check(`«$a$» ✗$b`)
  check(`✗\(a «\(b\)» ✗$c «\(d\)»`)
  check(`✗$a✗\) «$b$»`)
  check(`\emph{costs ✗$5} and «$a$»`)
  check(`\begin{lemma}✗$a\end{lemma} «$b$»`)
  check(`✗$a \emph{«$b$»}`)
}
