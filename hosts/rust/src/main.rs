//! Streams an article from standard input to standard output, with its formulas rendered.
//! Exits with 1 if it has broken delimiters, and with 2 if it can't be read or written.
use std::error::Error;
use std::io::{self, BufRead, BufWriter, Write};
use std::process::ExitCode;
use stet_separator::{Formula, Output, Separator, Style};

/// Stands in for the journal's own renderer.
fn render(formula: &Formula) -> String {
    let tag = match formula.style {
        Style::Inline => "span",
        Style::Display => "div",
    };
    let body = formula.body.trim().replace('&', "&amp;").replace('<', "&lt;");
    let numbers = formula.rows.iter().filter_map(|row| row.number);
    let labels: String = numbers.map(|number| format!(" ({number})")).collect();
    format!("<{tag} class=\"math\">{body}{labels}</{tag}>")
}

/// Writes what the separator has finished, and returns how many problems it had.
fn emit(output: &Output, page: &mut impl Write) -> io::Result<usize> {
    page.write_all(output.text.as_bytes())?;
    for problem in &output.problems {
        writeln!(io::stderr(), "{problem}")?;
    }
    Ok(output.problems.len())
}

/// Returns how many broken delimiters the article had.
fn publish(mut source: impl BufRead, mut page: impl Write) -> Result<usize, Box<dyn Error>> {
    let mut separator = Separator::new()?;
    let mut problems = 0;

    // Reading by lines never cuts a UTF-8 character in two, as a fixed number of bytes could.
    let mut line = String::new();
    while source.read_line(&mut line)? > 0 {
        problems += emit(&separator.push(&line, |formula| Ok(render(&formula)))?, &mut page)?;
        line.clear();
    }

    problems += emit(&separator.finish(|formula| Ok(render(&formula)))?, &mut page)?;
    page.flush()?;
    Ok(problems)
}

fn main() -> ExitCode {
    match publish(io::stdin().lock(), BufWriter::new(io::stdout().lock())) {
        Ok(0) => ExitCode::SUCCESS,
        Ok(_) => ExitCode::from(1),
        Err(error) => {
            eprintln!("publish: {error}");
            ExitCode::from(2)
        }
    }
}
