expect fit_name("Utility A", 10) == "Utility A "
expect fit_name("Utility A", 9) == "Utility A"
expect fit_name("Utility A", 8) == "Uti…ty A"
expect fit_name("Utility A", 2) == "…A"
expect fit_name("Utility A", 0) == ""
expect fit_name("東京の電源A", 7) == "東…源A "

test "a shortened name fills its columns, and keeps its last character" (name: room.Name) {
  for columns in 4..tui.display_width(name) {
    shown = fit_name(name, columns)
    last = unicode.graphemes(name).last() else panic("a name isn't empty")
    expect tui.display_width(shown) == columns and shown.contains("…")
    expect shown.trim_end().ends_with(last)
  }
}
