// The command that drives the library. It reads its JSON files, and prints the quote.
import cli
import format { Flat }
import io
import json { Json }
import license_quote {
  BySchool, Holdings, Inventory, NetQuote, Quote, Terms, explain_by_school, explain_net_quote,
  explain_net_refusal, explain_quote, explain_refusal, make_net_quote, make_net_quote_by_school,
  make_quote, make_quote_by_school,
}
import system

// Works out the software licenses that a school district needs, and what they cost.
data Options {
  inventory: cli.File,  // the district's staff, devices and servers, as JSON
  terms: cli.File,      // the vendors' terms, as JSON
  owned: cli.File?,     // the licenses that the district already owns, as JSON
  by_school: Bool,      // also print each school's share of the cost
  as_json: Bool,        // print the quote as JSON, with every person and machine that was counted
}

Options is cli.Cli {
  inventory as "INVENTORY",
  terms as "TERMS",
  owned as "--owned FILE",
  by_school as "--by-school",
  as_json as "--json"
}

// As JSON, this has the quote's own fields, and then `by_school` unless that's none.
data Report<Q> { quoted: Flat<Q>, by_school: BySchool? }
Report<Q: Json> is Json

type Quoted = full(Report<Quote>) | net(Report<NetQuote>)

// Each case holds the message for the user.
type Failure = refused(Text) | bad_input(Text) | write_failed(Text)

// Unknown fields are refused, since a misspelled "software" would silently lose its installations.
fn read_json<T: Json + Owned>(file: cli.File) -> T {
  source = io.read(file.path()) catch e { fail Failure.bad_input("{e}") }
  json.decode_strict<T>(source) catch e {
    // The error's own text would hide the product's name in the path.
    place = if e.path.is_empty() { "{file}" } else { "{file}: {e.path}" }
    fail Failure.bad_input("{place}: {e.reason}")
  }
}

// The inventory is read in a call of its own, so that it's freed before a large quote is written.
fn read_and_quote(options: Options) -> Quoted {
  district = read_json<Inventory>(options.inventory)
  offered = read_json<Terms>(options.terms)
  if options.owned is some(file) {
    holdings = read_json<Holdings>(file)
    return :net(
      make_report(
        options,
        () => make_net_quote(district, offered, holdings),
        () => make_net_quote_by_school(district, offered, holdings),
        explain_net_refusal,
      )
    )
  }

  :full(
    make_report(
      options,
      () => make_quote(district, offered),
      () => make_quote_by_school(district, offered),
      explain_refusal,
    )
  )
}

// Makes either kind of quote, alone or with the schools' shares.
fn make_report<Q: Owned, R>(
  options: Options,
  alone: fn() -> Q fails R,
  with_shares: fn() -> (Q, BySchool) fails R,
  explain: fn(R) -> Text,
) -> Report<Q> {
  {
    if not options.by_school { return Report { quoted: Flat(alone()), by_school: none } }
    (quoted, by_school) = with_shares()
    Report { quoted: Flat(quoted), by_school }
  } catch reason {
    fail Failure.refused(explain(reason))
  }
}

fn Report.output<Q: Json>(self, options: Options, explain: fn(Q) -> Text) -> Text {
  if options.as_json { return "{json.pretty(json.encode(self))}\n" }

  var text = explain(@quoted.value)
  if @by_school is some(divided) { text.add("\n{explain_by_school(divided)}") }
  text
}

fn run(options: Options) {
  output = match read_and_quote(options) {
    :full(report) => report.output(options, explain_quote)
    :net(report) => report.output(options, explain_net_quote)
  }

  io.with_stdout(printer => printer(output)) catch e {
    fail Failure.write_failed("the output is incomplete: {e.text()}")
  }
}

// Prints the message on standard error, with any control characters escaped, and returns the code.
fn report_error(exit_code: u8, message: Str) -> u8 {
  io.report(exit_code, "license-quote: {system.unquoted_line(message)}")
}

fn main() -> u8 {
  // Otherwise a second `--owned` would silently replace the first.
  options = cli.read<Options>("license-quote", reject_repeats: true) catch e {
    return cli.report(e)
  }

  run(options) catch failure {
    return match failure {
      :refused(message) => report_error(1, message)
      :bad_input(message) => report_error(2, message)
      :write_failed(message) => report_error(3, message)
    }
  }

  0
}
