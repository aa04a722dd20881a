expect format_of("a/B.MD") == :markdown and format_of("a.htm") == :html
expect format_of("a.markdown") == :markdown and format_of("a.HTML") == :html
expect format_of("a.png") is none and format_of("md") is none and format_of("a.md/b") is none

test "HTML's title and links" {
  page = """
    <title>A &amp;
    B</title><A HREF=" a.html ">a</A><!-- <a href=no.html> --><img src=b.png><a name=c>
    """
  expect parse(:html, page) == Document { title: "A & B", links: ["a.html", "b.png"] }
}
