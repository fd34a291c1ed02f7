// The command that drives the library. It reads its JSON files, and prints the quote.
import cli
import io
import json { Json }
import license_quote {
  Holdings, Inventory, NetQuote, Quote, Terms, explain_net_quote, explain_net_refusal,
  explain_quote, explain_refusal, make_net_quote, make_quote,
}
import system

// Works out the software licenses that a school district needs, and what they cost.
data Options {
  inventory: cli.File,  // the district's staff, devices and servers, as JSON
  terms: cli.File,      // the vendors' terms, as JSON
  owned: cli.File?,     // the licenses that the district already owns, as JSON
  as_json: Bool,        // print the quote as JSON, with every person and machine that was counted
}

Options is cli.Cli {
  inventory as "INVENTORY", terms as "TERMS", owned as "--owned FILE", as_json as "--json"
}

type Quoted = full(Quote) | net(NetQuote)

// Each case holds the message for the user.
type Failure = refused(Text) | bad_input(Text) | write_failed(Text)

// Unknown fields are refused, since a misspelled "software" would silently lose its installations.
fn read_json<T: Json + Owned>(file: cli.File) -> T {
  source = io.read(file.path()) catch e { fail Failure.bad_input("{e}") }
  json.decode_strict<T>(source) catch e {
    // The error's own text would hide the product's name in the path.
    place = if e.path.is_empty() { "{file}" } else { "{file}: {e.path}" }
    fail Failure.bad_input("{place}: {e.reason}")
  }
}

fn pretty_json<T: Json>(value: T) -> Text { "{json.pretty(json.encode(value))}\n" }

// The inventory is read in a call of its own, so that it's freed before a large quote is written.
fn read_and_quote(options: Options) -> Quoted {
  district = read_json<Inventory>(options.inventory)
  offered = read_json<Terms>(options.terms)
  if options.owned is some(file) {
    holdings = read_json<Holdings>(file)
    :net(make_net_quote(district, offered, holdings) catch reason {
      fail Failure.refused(explain_net_refusal(reason))
    })
  } else {
    :full(make_quote(district, offered) catch reason {
      fail Failure.refused(explain_refusal(reason))
    })
  }
}

fn run(options: Options) {
  output = match read_and_quote(options) {
    :full(quoted) => if options.as_json { pretty_json(quoted) } else { explain_quote(quoted) }
    :net(quoted) => if options.as_json { pretty_json(quoted) } else { explain_net_quote(quoted) }
  }

  io.with_stdout(printer => printer(output)) catch e {
    fail Failure.write_failed("the output is incomplete: {e.text()}")
  }
}

// Prints the message on standard error, with any control characters escaped, and returns the code.
fn report_error(exit_code: u8, message: Str) -> u8 {
  io.report(exit_code, "license-quote: {system.unquoted_line(message)}")
}

fn main() -> u8 {
  options = cli.read<Options>("license-quote") catch e { return cli.report(e) }
  run(options) catch failure {
    return match failure {
      :refused(message) => report_error(1, message)
      :bad_input(message) => report_error(2, message)
      :write_failed(message) => report_error(3, message)
    }
  }

  0
}
