//! Calls the library as a server would.
use stet_separator::stet::BoxError;
use stet_separator::{separate, Flaw, Formula, Location, Problem, Separator};

fn in_marks(formula: Formula) -> Result<String, BoxError> {
    Ok(format!("«{}»", formula.body))
}

#[test]
fn a_formula_may_be_cut_across_chunks() {
    let mut separator = Separator::new().unwrap();
    let mut page = String::new();
    for chunk in ["It costs \\", "$5 if $", "$π", "$", "$.\n", "\nSo \\", "(x\\)"] {
        page += &separator.push(chunk, in_marks).unwrap().text;
    }
    assert_eq!(page, "It costs \\$5 if «π».\n\n");
    assert_eq!(separator.finish(in_marks).unwrap().text, "So «x»");
}

#[test]
fn a_broken_delimiter_comes_back_with_its_location() {
    let output = separate("$a$\né $b\n\n$c$", in_marks).unwrap();
    assert_eq!(output.text, "«a»\né $b\n\n«c»");
    let location = Location { offset: 7, line: 2, column: 3 };
    assert_eq!(output.problems, [Problem { flaw: Flaw::Unclosed, delimiter: "$".into(), location }]);
}

#[test]
fn an_error_from_the_renderer_ends_the_article() {
    let mut separator = Separator::new().unwrap();
    let error = separator.push("$a$\n\n", |_| Err("out of fonts".into())).unwrap_err();
    assert!(error.handles_closed);
    assert_eq!(error.cause.unwrap().to_string(), "out of fonts");
    assert!(separator.push("b", in_marks).is_err());
}
