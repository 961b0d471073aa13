// The text that tells the user what became of each order.
import printf
import ./orders { Order }

pub type Report { pub readonly text: Text }

pub fn Report.new() -> Report { Report { text: "" } }

pub fn Report.add_written(edit self, order: Order) { @add_line("{order.number}: written") }

fn Report.add_line(edit self, line: Str) { @text.add("{printf.replace_control_chars(line)}\n") }
