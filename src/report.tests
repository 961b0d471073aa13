test "remarks are listed in the order of their lines" {
  var report = Report.new("m.xml")
  report.add_section("Notes", [Remark { line: 10, message: "a" }, Remark { line: 9, message: "b" }])
  expect report.text == "Notes:\n  m.xml:9: b\n  m.xml:10: a\n"
}
