// manuals MASTER
import cli
import io
import ./xml_reader { XmlReader }

// Reads a master DocBook manual.
data Options { master: cli.File }

Options is cli.Cli { master as "MASTER" }

fn main() -> u8 {
  options = cli.read<Options>("manuals") catch e { return cli.report(e) }
  source = io.read(options.master.path()) catch e { return io.report(2, "manuals: {e}") }
  _ = XmlReader.parse(source) catch e {
    return io.report(2, "manuals: {options.master}:{e.line}: {e.message}")
  }

  0
}
