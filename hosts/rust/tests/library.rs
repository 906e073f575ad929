//! Calls the library as a server would.
use stet_separator::stet::BoxError;
use stet_separator::{separate, separate_with_numbering};
use stet_separator::{Flaw, Formula, Location, Numbering, Problem, Separator};

fn in_marks(formula: Formula) -> Result<String, BoxError> {
    Ok(format!("«{}»", formula.body))
}

#[test]
fn a_formula_may_be_cut_across_chunks() {
    let mut separator = Separator::new().unwrap();
    let mut page = String::new();
    for chunk in ["It costs \\", "$5 if $", "$π", "$", "$.\n", "\nSo \\", "(x\\)"] {
        page += &separator.push(chunk, in_marks).unwrap().text;
    }
    assert_eq!(page, "It costs \\$5 if «π».\n\n");
    assert_eq!(separator.finish(in_marks).unwrap().text, "So «x»");
}

#[test]
fn a_broken_delimiter_comes_back_with_its_location() {
    let output = separate("$a$\né $b\n\n$c$", in_marks).unwrap();
    assert_eq!(output.text, "«a»\né $b\n\n«c»");
    let location = Location { offset: 7, line: 2, column: 3 };
    assert_eq!(output.problems, [Problem { flaw: Flaw::Unclosed, delimiter: "$".into(), location }]);
}

#[test]
fn an_error_from_the_renderer_ends_the_article() {
    let mut separator = Separator::new().unwrap();
    let error = separator.push("$a$\n\n", |_| Err("out of fonts".into())).unwrap_err();
    assert!(error.handles_closed);
    assert_eq!(error.cause.unwrap().to_string(), "out of fonts");
    assert!(separator.push("b", in_marks).is_err());
}

/// README.md shows this.
#[test]
fn a_reference_to_a_later_equation_is_resolved_at_the_end() {
    let article = r"\section{A} See \eqref{sum}. \begin{equation}a+b\label{sum}\end{equation}";
    let output = separate_with_numbering(article, Numbering::BySection, in_marks).unwrap();

    let mut page = output.text;
    for label in output.labels {
        let number = label.printed.text;
        let shown = if label.printed.is_bare { number } else { format!("({number})") };
        page = page.replace(&format!(r"\eqref{{{}}}", label.key), &shown);
    }
    assert_eq!(page, r"\section{A} See (1.1). «a+b\label{sum}»");
}

#[test]
fn the_problems_of_sets_and_labels_can_be_told_apart() {
    let article = r"\end{subequations}\label{a}\label{a}\begin{subequations}\label{b}";
    let problems = separate(article, in_marks).unwrap().problems;
    let flaws: Vec<Flaw> = problems.into_iter().map(|problem| problem.flaw).collect();
    assert_eq!(flaws, [Flaw::Unopened, Flaw::Repeated, Flaw::Unclosed, Flaw::Unnumbered]);
}
