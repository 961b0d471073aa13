// manuals [--catalog CATALOG] MASTER ORDERS OUT
// manuals --check --catalog CATALOG MASTER
import cli
import io
import printf
import ./book { Remark }
import ./catalog { Catalog }
import ./conditions { Configuration }
import ./master { Master }
import ./orders { Order, parse_orders }
import ./publish { gets_manual, is_settled, manual_path, publish, verdicts_for }
import ./report { Report, verdicts_in }
import ./sheet { BadSheet }
import ./survey { Survey }
import ./unused { describe_unused, find_unused }

// Only save_manual writes a file, and its callers have to prove that the manual passes the checks.
claim never uses files except [files.read, io.make_folders, io.lock, io.remove, publish.save_manual]

// And only publish changes the output folder, so its claims cover every file.
claim never uses files except [files.read, publish.publish]

// Cuts a master DocBook manual down to each ordered elevator, and writes it to OUT/ORDER.xml.
data Options {
  master: cli.File,  // the master manual
  orders: cli.File?,  // a CSV file with the columns order, drive, door and controller
  out: cli.File?,  // the folder for the manuals
  catalog: cli.File?,  // a CSV file of the elevators that are built, by drive, door and controller
  check: Bool,  // judge each elevator in the catalog, without ORDERS or OUT, and write no file
}

Options is cli.Cli {
  master as "MASTER", orders as "ORDERS", out as "OUT", catalog as "--catalog CATALOG"
}

// The files of a run that writes manuals.
data Job { master: cli.File, orders: cli.File, out: cli.File, catalog: cli.File? }

type Failure = bad_input(List<Text>) | output_failed(Text)

fn read_master(file: cli.File) -> Master {
  source = io.read(file.path()) catch e { fail Failure.bad_input([e.unquoted()]) }
  Master.parse(source) catch e { fail bad_master(file, e.flaws) }
}

fn bad_master(file: cli.File, flaws: [Remark]) -> Failure {
  :bad_input(flaws.map(flaw => "{file.setting()}:{flaw.line}: {flaw.message}"))
}

fn read_sheet<T: Owned>(file: cli.File, parse: fn(Str) -> T fails BadSheet) -> T {
  text = io.read_text(file.path()) catch e { fail Failure.bad_input([e.unquoted()]) }
  parse(text) catch e {
    fail Failure.bad_input(["{file.setting()}:{e.line}: {e.message}"])
  }
}

fn read_orders(file: cli.File) -> List<Order> { read_sheet(file, parse_orders) }

fn read_catalog(file: cli.File) -> Catalog { read_sheet(file, text => Catalog.parse(text)) }

fn refuse_missing_types(file: cli.File, master: Master, catalog: Catalog) {
  claim succeeds == catalog.covers(master.book.passages)

  missing = catalog.missing_types(master.book)
  if not missing.is_empty() { fail bad_master(file, missing) }
}

fn protect_inputs(job: Job, orders: [Order]) {
  for order in orders {
    path = manual_path(job.out.path(), order)
    is_input = (io.is_same_file(path, job.master.path())
        or io.is_same_file(path, job.orders.path())
        or (job.catalog is some(catalog) and io.is_same_file(path, catalog.path()))) catch e {
      fail Failure.output_failed(e.unquoted())
    }

    if is_input {
      fail Failure.bad_input(["the manual for {order.number} would replace an input"])
    }
  }
}

fn run(job: Job) -> u8 {
  claim if succeeds {
    any read_master(master_file) returned master {
      master_file == job.master and any read_orders(orders_file) returned orders {
        orders_file == job.orders and any issue(given, cut_from, _, listed) returned code {
          given == job and identical(cut_from, master) and listed == orders and code == result
        }
      }
    }
  }

  claim before issue(_, _, catalog, _) {
    if job.catalog is some(catalog_file) {
      any read_catalog(file) returned built {
        file == catalog_file and identical(catalog, some(built))
      }
    } else {
      catalog is none
    }
  }

  claim issue.calls.size <= 1
  claim never uses Stdout except [issue]
  claim if fails Failure.bad_input(_) { issue never called }

  master = read_master(job.master)
  catalog = job.catalog.map(file => read_catalog(file))
  if catalog is some(built) { refuse_missing_types(job.master, master, built) }
  orders = read_orders(job.orders)
  protect_inputs(job, orders)
  issue(job, master, catalog, orders)
}

// Returns the exit code.
fn issue(job: Job, master: Master, catalog: Catalog?, orders: [Order]) -> u8 {
  proved require if catalog is some(built) { built.covers(master.book.passages) }
  claim if succeeds {
    every order in orders { is_settled(master, catalog, order, job.out.path()) }
  }

  claim if succeeds {
    result
      == if every order in orders { gets_manual(master, catalog, order.configuration) } {
        0
      } else {
        1
      }
  }

  claim if succeeds {
    io.printed() is some(text) and verdicts_in(text) == verdicts_for(master, catalog, orders)
  }

  claim before io.write_stdout(_) { publish returned _ }
  claim succeeds or fails Failure.output_failed(_)

  // The report is printed last, so that a closed pipe can't stop the work halfway.
  var report = Report.new(job.master.text())
  publish(master, catalog, orders, job.orders.text(), job.out.path(), edit report) catch e {
    fail Failure.output_failed(e.unquoted())
  }

  elevators = orders.map(order => order.configuration)
  finish_report(edit report, master, elevators, "Passages that no order uses")
  if report.has_withheld { 1 } else { 0 }
}

// Returns the exit code.
fn check(master_file: cli.File, catalog_file: cli.File) -> u8 {
  claim never uses files except [files.read]
  claim if succeeds {
    any read_master(first) returned master {
      first == master_file and any read_catalog(second) returned catalog {
        second == catalog_file
          and catalog.covers(master.book.passages)
          and result
            == if every elevator in catalog.elevators { gets_manual(master, catalog, elevator) } {
              0
            } else {
              1
            }
      }
    }
  }

  master = read_master(master_file)
  catalog = read_catalog(catalog_file)
  refuse_missing_types(master_file, master, catalog)

  survey = Survey.of(master, catalog)
  var report = Report.new(master_file.text())
  report.add_totals(catalog.elevators.size, survey.withheld)
  report.add_findings("Reasons to withhold", survey.reasons)
  report.add_findings("Spare warnings", survey.spare_warnings)
  finish_report(edit report, master, catalog.elevators.keys(), "Passages that no elevator uses")
  if survey.withheld > 0 { 1 } else { 0 }
}

// Adds the sections that end both a run's report and the check's, and prints it.
fn finish_report(
  edit report: Report,
  master: Master,
  elevators: [Configuration],
  unused_heading: Str,
) {
  proved require not unused_heading.has('\n')

  unused = find_unused(master, elevators).map(at => describe_unused(master, at))
  report.add_section(unused_heading, unused)
  report.add_section("Step numbers that can't be updated", master.fixed_numbers)
  io.write_stdout(report.text) catch e { fail Failure.output_failed("the report was lost: {e}") }
}

fn run_or_check(options: Options) -> u8 {
  claim if options.check { run never called } else { check never called }
  claim if succeeds { run returned result or check returned result }
  claim before run(job) {
    job.master == options.master
      and job.orders == options.orders
      and job.out == options.out
      and job.catalog == options.catalog
  }

  claim before check(master, catalog) { master == options.master and catalog == options.catalog }

  if options.check {
    catalog = options.catalog else fail bad_usage("--check needs --catalog")
    if options.orders is not none { fail bad_usage("--check takes no ORDERS or OUT") }
    return check(options.master, catalog)
  }

  (some(orders), some(out)) = (options.orders, options.out)
    else fail bad_usage("too few arguments for MASTER ORDERS OUT: expected 3")
  run(Job { master: options.master, orders, out, catalog: options.catalog })
}

fn bad_usage(message: Str) -> Failure { :bad_input(["{message} (see --help)"]) }

fn complain(message: Str) {
  io.print_error("manuals: {printf.replace_control_chars(message)}")
}

fn main() -> u8 {
  claim every run_or_check(_) returned code { result == code }
  claim every run_or_check(_) failed failure {
    result == if failure is :bad_input(_) { 2 } else { 3 }
  }

  claim if result == 2 { publish never called }

  options = cli.read<Options>("manuals") catch e { return cli.report(e) }
  run_or_check(options) catch failure {
    match failure {
      :bad_input(messages) => {
        for message in messages { complain(message) }
        2
      }
      :output_failed(message) => {
        complain(message)
        3
      }
    }
  }
}
