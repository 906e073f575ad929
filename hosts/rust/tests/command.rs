//! Runs the built `publish` command.
use std::io::Write;
use std::process::{Command, Stdio};

fn publish(article: &[u8]) -> (i32, String, String) {
    publish_with(&[], article)
}

/// Returns the exit code, the standard output and the standard error.
fn publish_with(options: &[&str], article: &[u8]) -> (i32, String, String) {
    let mut child = Command::new(env!("CARGO_BIN_EXE_publish"))
        .args(options)
        .stdin(Stdio::piped())
        .stdout(Stdio::piped())
        .stderr(Stdio::piped())
        .spawn()
        .unwrap();
    child.stdin.take().unwrap().write_all(article).unwrap();
    let output = child.wait_with_output().unwrap();
    let text = |bytes| String::from_utf8(bytes).unwrap();
    (output.status.code().unwrap(), text(output.stdout), text(output.stderr))
}

#[test]
fn a_sound_article_is_rendered() {
    let page = "If <span class=\"math\">a&lt;b</span>,\n\n<div class=\"math\">c</div>";
    assert_eq!(publish(b"If $a<b$,\n\n\\[ c \\]"), (0, page.into(), "".into()));
}

#[test]
fn a_broken_article_is_still_written() {
    assert_eq!(publish(b"a $b\n"), (1, "a $b\n".into(), "1:3: unclosed $\n".into()));
}

#[test]
fn source_that_is_not_utf8_is_refused() {
    assert_eq!(publish(b"\xff").0, 2);
}

#[test]
fn equations_are_shown_with_their_numbers() {
    let (_, page, _) = publish(br"\begin{align}a \\ b \notag \\ c\end{align}");
    assert_eq!(page, r#"<div class="math">a \\ b \notag \\ c (1) (2)</div>"#);
}

#[test]
fn tags_are_shown_and_escaped() {
    let (_, page, _) = publish(br"\begin{gather}\tag{<} \\ \tag*{H}\end{gather}");
    assert_eq!(page, r#"<div class="math">\tag{&lt;} \\ \tag*{H} (&lt;) H</div>"#);
}

#[test]
fn numbering_by_section_and_the_table_are_offered() {
    let article = br"\section{A}\begin{equation}\label{a<b}\end{equation}";
    let page = r#"\section{A}<div class="math">\label{a&lt;b} (1.1)</div>"#;
    assert_eq!(publish_with(&["--by-section"], article), (0, page.into(), "".into()));

    let with_table = page.replace("1.1", "1") + "\nLabels:\n1:28: a&lt;b (1)\n";
    assert_eq!(publish_with(&["--labels"], article), (0, with_table, "".into()));
}

#[test]
fn both_options_may_be_given_together() {
    let article = br"\appendix\section{A}\begin{align}a&=b\label{k}\\c\tag*{T}\label{t}\end{align}";
    let page = concat!(
        r#"\appendix\section{A}<div class="math">a&amp;=b\label{k}\\c\tag*{T}\label{t} (A.1) T</div>"#,
        "\nLabels:\n1:38: k (A.1)\n1:58: t T\n",
    );
    assert_eq!(publish_with(&["--by-section", "--labels"], article), (0, page.into(), "".into()));
}

#[test]
fn a_repeated_label_is_a_problem() {
    let (code, _, problems) = publish(br"\label{a}\label{a}");
    assert_eq!((code, problems.as_str()), (1, "1:10: repeated \\label{a}\n"));
}

#[test]
fn the_section_counter_is_followed_or_reported() {
    let prose = r"\setcounter{section}{5}\setcounter{section}{x}\section{A}";
    let article = prose.to_owned() + r"\begin{equation}x\end{equation}";
    let page = prose.to_owned() + r#"<div class="math">x (6.1)</div>"#;
    assert_eq!(publish(article.as_bytes()), (0, page.replace("6.1", "1"), "".into()));

    let problem = "1:24: ignored \\setcounter{section}\n";
    assert_eq!(publish_with(&["--by-section"], article.as_bytes()), (1, page, problem.into()));
}

#[test]
fn a_repeated_section_is_a_problem() {
    let section = "\\setcounter{section}{0}\\section{A}\\begin{equation}x\\end{equation}\n";
    let (code, _, problems) = publish_with(&["--by-section"], section.repeat(2).as_bytes());
    assert_eq!((code, problems.as_str()), (1, "2:24: repeated \\section\n"));
}

#[test]
fn an_unknown_option_is_refused() {
    assert_eq!(publish_with(&["--by-chapter"], b"").0, 2);
}
