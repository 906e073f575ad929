//! Streams an article from standard input to standard output, with its formulas rendered.
//! `--by-section` numbers its equations by section, and `--labels` adds its table of labels.
//! Exits with 1 if it has problems, and with 2 for an unknown option or if it can't be read or written.
use std::error::Error;
use std::io::{self, BufRead, BufWriter, Write};
use std::process::ExitCode;
use stet_separator::{Formula, Label, Numbering, Output, PrintedNumber, Separator, Style};

struct Options {
    numbering: Numbering,
    lists_labels: bool,
}

fn escape(text: &str) -> String {
    text.replace('&', "&amp;").replace('<', "&lt;")
}

fn show(printed: &PrintedNumber) -> String {
    let text = escape(&printed.text);
    if printed.is_bare {
        text
    } else {
        format!("({text})")
    }
}

/// Stands in for the journal's own renderer.
fn render(formula: &Formula) -> String {
    let tag = match formula.style {
        Style::Inline => "span",
        Style::Display => "div",
    };
    let body = escape(formula.body.trim());
    let printed = formula.rows.iter().filter_map(|row| row.printed.as_ref());
    let numbers: String = printed.map(|number| format!(" {}", show(number))).collect();
    format!("<{tag} class=\"math\">{body}{numbers}</{tag}>")
}

/// Writes what the separator has finished, and returns how many problems it had.
fn emit(output: &Output, page: &mut impl Write) -> io::Result<usize> {
    page.write_all(output.text.as_bytes())?;
    for problem in &output.problems {
        writeln!(io::stderr(), "{problem}")?;
    }
    Ok(output.problems.len())
}

/// Writes a line for each label, under a heading.
fn emit_table(labels: &[Label], page: &mut impl Write) -> io::Result<()> {
    writeln!(page, "\nLabels:")?;
    for label in labels {
        writeln!(page, "{}: {} {}", label.location, escape(&label.key), show(&label.printed))?;
    }
    Ok(())
}

/// Returns how many problems the article had.
fn publish(
    mut source: impl BufRead,
    mut page: impl Write,
    options: Options,
) -> Result<usize, Box<dyn Error>> {
    let mut separator = Separator::with_numbering(options.numbering)?;
    let mut problems = 0;

    // Reading by lines never cuts a UTF-8 character in two, as a fixed number of bytes could.
    let mut line = String::new();
    while source.read_line(&mut line)? > 0 {
        problems += emit(&separator.push(&line, |formula| Ok(render(&formula)))?, &mut page)?;
        line.clear();
    }

    let last = separator.finish(|formula| Ok(render(&formula)))?;
    problems += emit(&last, &mut page)?;
    if options.lists_labels {
        emit_table(&last.labels, &mut page)?;
    }
    page.flush()?;
    Ok(problems)
}

fn main() -> ExitCode {
    let mut options = Options { numbering: Numbering::StraightThrough, lists_labels: false };
    for argument in std::env::args_os().skip(1) {
        match argument.to_str() {
            Some("--by-section") => options.numbering = Numbering::BySection,
            Some("--labels") => options.lists_labels = true,
            _ => {
                eprintln!("usage: publish [--by-section] [--labels] < ARTICLE");
                return ExitCode::from(2);
            }
        }
    }

    match publish(io::stdin().lock(), BufWriter::new(io::stdout().lock()), options) {
        Ok(0) => ExitCode::SUCCESS,
        Ok(_) => ExitCode::from(1),
        Err(error) => {
            eprintln!("publish: {error}");
            ExitCode::from(2)
        }
    }
}
