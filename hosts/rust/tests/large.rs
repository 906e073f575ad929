//! Large and hostile articles. Each takes about a second at most, and would take many minutes if
//! the work grew with the square of its size.
use std::time::{Duration, Instant};
use stet_separator::{Formula, Numbering, Output, Separator};

const COPIES: usize = 500_000;

fn survey(article: &str) -> (usize, usize, i64) {
    survey_with(Numbering::StraightThrough, article)
}

/// Streams an ASCII article, and returns how many formulas and problems it had, and its last number.
fn survey_with(numbering: Numbering, article: &str) -> (usize, usize, i64) {
    let started = Instant::now();
    let (mut formulas, mut last_number) = (0, 0);
    let mut keep = |formula: Formula| {
        formulas += 1;
        last_number = formula.rows.iter().rev().find_map(|row| row.number).unwrap_or(last_number);
        Ok(formula.source)
    };

    let (mut page, mut problems) = (String::new(), 0);
    let mut emit = |output: Output| {
        page += &output.text;
        problems += output.problems.len();
    };

    let mut separator = Separator::with_numbering(numbering).unwrap();
    for chunk in article.as_bytes().chunks(61) {
        emit(separator.push(std::str::from_utf8(chunk).unwrap(), &mut keep).unwrap());
    }
    emit(separator.finish(&mut keep).unwrap());

    assert!(page == article, "the article came back changed");
    assert!(started.elapsed() < Duration::from_secs(30), "it took {:?}", started.elapsed());
    (formulas, problems, last_number)
}

#[test]
fn a_long_article() {
    let paragraph = "Let $x$ be odd. Then\n\\begin{equation} x^{2} \\end{equation}\n\n";
    assert_eq!(survey(&paragraph.repeat(COPIES)), (2 * COPIES, 0, COPIES as i64));
}

#[test]
fn one_long_line() {
    assert_eq!(survey(&"$x$ ".repeat(COPIES)), (COPIES, 0, 0));
    assert_eq!(survey(&" ".repeat(40 * COPIES)), (0, 0, 0));
    assert_eq!(survey(&r"\url{\begin{\verb|a|".repeat(COPIES)), (0, 0, 0));
}

#[test]
fn links_that_are_never_closed() {
    for link in [r"\url{", "\\href {{a}\n", r"\href[", r"\href[a]{\\"] {
        assert_eq!(survey(&link.repeat(COPIES)), (0, 0, 0), "{link}");
    }
}

#[test]
fn links_with_many_ends() {
    assert_eq!(survey(&r"\url{\end{math}".repeat(COPIES)), (0, COPIES, 0));
    assert_eq!(survey(&r"\url{\verb|\end%|".repeat(COPIES)), (0, 0, 0));
    assert_eq!(survey(&format!("\\url{{{}\n{{math}}}}", r"\end%".repeat(COPIES))), (0, 1, 0));
}

#[test]
fn code_and_paths_that_are_never_closed() {
    let openers = [r"\nolinkurl{", r"\nolinkurl [", r"\path{", "\\lstinline\n{", r"\lstinline[{"];
    for opener in openers.into_iter().chain([openers.concat().as_str()]) {
        assert_eq!(survey(&opener.repeat(COPIES)), (0, 0, 0), "{opener}");
    }

    // All these options could end at the same bracket, before the same long line.
    let options = r"\lstinline[".repeat(COPIES);
    assert_eq!(survey(&format!("{options}]|{}", " ".repeat(4 * COPIES))), (0, 1, 0));
    assert_eq!(survey(&"\\url| \\lstinline[a]!\n".repeat(COPIES)), (0, 2 * COPIES, 0));
}

#[test]
fn environments_that_are_never_named() {
    assert_eq!(survey(&"\\begin %\\begin\n".repeat(COPIES)), (0, 0, 0));
    assert_eq!(survey(&(r"\end".to_owned() + &"%\\end\n".repeat(COPIES))), (0, 0, 0));
}

#[test]
fn a_display_with_many_rows() {
    let article = format!(r"\begin{{align}}{}x\end{{align}}", r"x\\".repeat(COPIES));
    assert_eq!(survey(&article), (1, 0, COPIES as i64 + 1));
}

#[test]
fn a_display_with_much_prose() {
    let align = |body: String| survey(&format!(r"\begin{{align}}{body}x\end{{align}}"));
    assert_eq!(align(r"x\intertext{so}".repeat(COPIES)), (1, 0, COPIES as i64 + 1));
    assert_eq!(align("\\intertext{so} %\n".repeat(COPIES)), (1, 0, 1));
    assert_eq!(align(r"\\[\intertext{so}".repeat(COPIES)), (1, 0, 2 * COPIES as i64 + 1));
    assert_eq!(align(r"\(\intertext{so}".repeat(COPIES)), (1, COPIES, 1));
    assert_eq!(align(r"\noalign{a} ".repeat(COPIES) + r"\intertext{so}"), (1, 0, 1));
    assert_eq!(align(r"\noalign{\intertext{so}".repeat(COPIES)), (1, COPIES, COPIES as i64 + 1));
}

#[test]
fn nothing_but_broken_delimiters() {
    for delimiter in [r"\(", r"\)", r"\[", r"\]", r"\begin{align}", r"{$}", "\\verb|\n"] {
        assert_eq!(survey(&delimiter.repeat(COPIES)), (0, COPIES, 0), "{delimiter}");
    }
    assert_eq!(survey(&"${$ ".repeat(COPIES)), (COPIES, COPIES, 0));
    assert_eq!(survey(&r"\begin{verbatim}".repeat(COPIES)), (0, 1, 0));
}

#[test]
fn deep_nesting() {
    assert_eq!(survey(&(r"$\text{".repeat(COPIES) + &"}$".repeat(COPIES))), (1, 0, 0));
    assert_eq!(survey(&("${".repeat(COPIES) + &"}".repeat(COPIES))), (0, COPIES, 0));
    assert_eq!(survey(&(r"\begin{a}{".repeat(COPIES) + &r"\end{b}".repeat(COPIES))), (0, 0, 0));
}

#[test]
fn something_that_stays_open_a_long_time() {
    let opener = format!(r"\begin{{{}}}", "a".repeat(4 * COPIES));
    assert_eq!(survey(&(opener + &r"\end{b}".repeat(COPIES))), (0, 0, 0));
    assert_eq!(survey(&(r"\begin{comment}".to_owned() + &"$\n\n".repeat(COPIES))), (0, 1, 0));
}

#[test]
fn many_sections_and_sets() {
    let set = "\\section{A}\\begin{subequations}\\begin{equation}x\\end{equation}";
    assert_eq!(survey(&set.repeat(COPIES)), (COPIES, COPIES, COPIES as i64));
    assert_eq!(survey(&"\\end{subequations}\n\n".repeat(COPIES)), (0, COPIES, 0));
    assert_eq!(survey(&"\\section %\\section\n".repeat(COPIES)), (0, 0, 0));
}

#[test]
fn many_section_counters() {
    let by_section = |article: String| survey_with(Numbering::BySection, &article);

    // The second half repeats every section of the first.
    let sections = r"\section{A}\begin{equation}x\end{equation}".repeat(COPIES / 2);
    let half = r"\setcounter{section}{0}".to_owned() + &sections;
    assert_eq!(by_section(half.repeat(2)), (COPIES, COPIES / 2, COPIES as i64));

    for value in ["", "{", "{ 1", "%\\setcounter{section}\n"] {
        let command = r"\setcounter{section}".to_owned() + value;
        assert_eq!(by_section(command.repeat(COPIES)), (0, COPIES, 0), "{value}");
    }
    assert_eq!(by_section("\\setcounter %\\setcounter\n{".repeat(COPIES)), (0, 0, 0));
}

#[test]
fn many_headings() {
    assert_eq!(survey(&r"$a \item $b$ \section{A}".repeat(COPIES)), (COPIES, COPIES, 0));
    assert_eq!(survey(&(r"${\item ".repeat(COPIES) + &"}$".repeat(COPIES))), (1, 0, 0));
    assert_eq!(survey(&r"\begin{appendix}\section ".repeat(COPIES)), (0, 0, 0));
}

#[test]
fn many_column_descriptions() {
    assert_eq!(survey(&">{$}c<{$}".repeat(COPIES)), (0, 0, 0));
    assert_eq!(survey(&(">{$}".repeat(COPIES) + "<{$}")), (0, COPIES - 1, 0));
    assert_eq!(survey(&(">{$".repeat(COPIES) + &"}<{$}".repeat(COPIES))), (0, 0, 0));
    assert_eq!(survey(&(r"\\".repeat(COPIES) + &r">{\(}<{\)}\\".repeat(COPIES))), (0, 0, 0));
}

#[test]
fn many_labels() {
    let labels = |gap| (0..COPIES).map(|key| format!(r"\label{{{key}}}{gap}")).collect::<String>();

    // These all wait for a number that comes last.
    let equation = r"\begin{equation}x\end{equation}";
    assert_eq!(survey(&format!(r"\begin{{subequations}}{}{equation}", labels("\n\n"))), (1, 1, 1));
    assert_eq!(survey(&format!(r"\begin{{align}}{}\end{{align}}", labels(r"\notag\\"))), (1, 0, 1));

    assert_eq!(survey(&labels(r"$$\label{a}$$")), (COPIES, 2 * COPIES - 1, 0));
}

#[test]
fn tags_and_labels_that_are_never_closed() {
    assert_eq!(survey(&r"\label{".repeat(COPIES)), (0, 0, 0));
    assert_eq!(survey(&r"\[\tag{\]".repeat(COPIES)), (COPIES, COPIES, 0));
    let rows = r"\tag{\label{\\".repeat(COPIES);
    assert_eq!(survey(&format!(r"\begin{{align}}{rows}\end{{align}}")), (1, 2 * COPIES, 1));
}
