// The text that tells the user what became of each order, or what the check found.
import printf
import ./book { Remark }
import ./conditions { Configuration }
import ./orders { Order }
import ./survey { Finding }

pub spec fn verdict_line(order: Order, is_written: Bool) -> [u8] {
  order.number.bytes + if is_written { ": written" } else { ": WITHHELD" }
}

// Every line but the blank ones, the indented remarks and the headings.
spec fn is_verdict(line: [u8]) -> Bool {
  not line.is_empty() and line[0] != ' ' and line[line.size - 1] != ':'
}

pub spec fn verdicts_in(text: [u8]) -> [[u8]] {
  opaque

  text.parts('\n').filter(line => is_verdict(line))
}

pub type Report {
  master_name: Text,
  pub readonly text: Text = "",
  pub readonly has_withheld: Bool = false,
}
  claim @text.is_empty() or @text.ends_with("\n")

pub fn Report.new(master_name: Str) -> Report {
  claim verdicts_in(result.text).is_empty() and not result.has_withheld

  Report { master_name }
}

pub fn Report.add_written(edit self, order: Order, notes: [Remark]) {
  claim verdicts_in(@text) == verdicts_in(old @text) + [verdict_line(order, true)]
  claim @has_withheld == old @has_withheld

  @add_line("{order.number}: written")
  @add_remarks(notes)
}

pub fn Report.add_withheld(edit self, order: Order, reasons: [Remark]) {
  claim verdicts_in(@text) == verdicts_in(old @text) + [verdict_line(order, false)]
  claim @has_withheld

  @has_withheld = true
  @add_line("{order.number}: WITHHELD")
  @add_remarks(reasons)
}

// This reason is about a line of the orders, and not of the master.
pub fn Report.add_outside_catalog(edit self, order: Order, orders_name: Str) {
  claim verdicts_in(@text) == verdicts_in(old @text) + [verdict_line(order, false)]
  claim @has_withheld

  Configuration { drive, door, controller } = order.configuration
  elevator = "drive={drive} and door={door} and controller={controller}"
  @add_withheld(order, [])
  @add_indented("{orders_name}:{order.line}: the catalog has no {elevator}")
}

pub fn Report.add_section(edit self, heading: Str, remarks: [Remark]) {
  proved require not heading.has('\n')
  claim verdicts_in(@text) == verdicts_in(old @text) and @has_withheld == old @has_withheld

  if remarks.is_empty() { return }

  @add_heading(heading)
  @add_remarks(remarks)
}

pub fn Report.add_totals(edit self, elevators: Size, withheld: Size) {
  @add_line("Elevators: {elevators}, withheld: {withheld}")
}

pub fn Report.add_findings(edit self, heading: Str, findings: [Finding]) {
  proved require not heading.has('\n')

  if findings.is_empty() { return }

  @add_heading(heading)
  for finding in findings {
    @add_remarks([finding.remark])
    @add_indented("  for {finding.condition?.written else "every elevator"}")
  }
}

fn Report.add_heading(edit self, heading: Str) {
  proved require not heading.has('\n')
  claim verdicts_in(@text) == verdicts_in(old @text) and @has_withheld == old @has_withheld

  if not @text.is_empty() { @add_line("") }
  @add_line("{heading}:")
}

fn Report.add_remarks(edit self, remarks: [Remark]) {
  claim verdicts_in(@text) == verdicts_in(old @text) and @has_withheld == old @has_withheld

  for remark in remarks.sorted_by(each => each.line) {
    @add_indented("{@master_name}:{remark.line}: {remark.message}")
  }
}

// These lines quote the inputs, which mustn't be able to start a line of their own.
fn Report.add_indented(edit self, line: Str) {
  claim verdicts_in(@text) == verdicts_in(old @text) and @has_withheld == old @has_withheld

  @add_line("  {printf.replace_control_chars(line)}")
}

fn Report.add_line(edit self, line: Str) {
  proved require not line.has('\n')
  claim verdicts_in(@text)
    == if is_verdict(line) { verdicts_in(old @text) + [line.bytes] } else { verdicts_in(old @text) }
  claim @has_withheld == old @has_withheld

  proof adds_one_line(@text.bytes, line.bytes)
  @text.add("{line}\n")
}

proof fn adds_one_line(text: [u8], line: [u8]) {
  require text.is_empty() or text.ends_with("\n"), not line.has('\n')
  claim verdicts_in(text + line + "\n")
    == if is_verdict(line) { verdicts_in(text) + [line] } else { verdicts_in(text) }

  parts_join(line, '\n', [])
  if not text.is_empty() {
    earlier = text[..text.size - 1]
    parts_join(earlier, '\n', [])
    parts_join(earlier, '\n', line + "\n")
    prove text == earlier + ['\n'] + []
    prove text + line + "\n" == earlier + ['\n'] + (line + "\n")
  }
}
