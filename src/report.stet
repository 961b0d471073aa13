// The text that tells the user what became of each order.
import printf
import ./book { Remark }
import ./orders { Order }

pub type Report {
  master_name: Text,
  pub readonly text: Text = "",
  pub readonly has_withheld: Bool = false,
}

pub fn Report.new(master_name: Str) -> Report { Report { master_name } }

pub fn Report.add_written(edit self, order: Order, notes: [Remark]) {
  @add_line("{order.number}: written")
  @add_remarks(notes)
}

pub fn Report.add_withheld(edit self, order: Order, reasons: [Remark]) {
  @has_withheld = true
  @add_line("{order.number}: WITHHELD")
  @add_remarks(reasons)
}

pub fn Report.add_section(edit self, heading: Str, remarks: [Remark]) {
  if remarks.is_empty() { return }

  if not @text.is_empty() { @add_line("") }
  @add_line("{heading}:")
  @add_remarks(remarks)
}

fn Report.add_remarks(edit self, remarks: [Remark]) {
  for remark in remarks.sorted_by(each => each.line) {
    @add_line("  {@master_name}:{remark.line}: {remark.message}")
  }
}

fn Report.add_line(edit self, line: Str) { @text.add("{printf.replace_control_chars(line)}\n") }
