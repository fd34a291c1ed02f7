#!/bin/sh
# Adds the library to a new project, as its users would, and uses it from there.
set -eu

library=$(cd "$(dirname "$0")/.." && pwd)
scratch=$(mktemp -d)
trap 'rm -rf "$scratch"' EXIT
cd "$scratch"

stet new . tool empty
stet add "$library" district/license_quote

# README.md's example.
sed -n '/^```stet$/,/^```$/p' "$library/README.md" | grep -v '^```' > src/main.stet
stet run src/main.stet > out
grep -F 'Per device: 1 device = 1 license' out
grep -E '^Total +\$99\.95$' out

# A program from before there were net quotes, whose patterns name every case and every field.
cat > src/main.stet <<'END'
import district/license_quote { Inventory, Line, Quote, Refusal, ServerLicensing, Terms }

fn is_about_staff(refusal: Refusal) -> Bool {
  match refusal {
    :repeated_job(_, _, _) | :too_many_hours(_, _) => true
    :repeated_machine(_) | :no_terms(_) | :wrong_measure(_) | :too_large(_) => false
  }
}

fn main() {
  Quote { lines, total: _ } = license_quote.make_quote(Inventory {}, Terms { products: Map() })
    catch refusal { return Console.print("{is_about_staff(refusal)}") }
  for _, line in lines {
    Line { vendor, licensing, total: _ } = line
    if licensing is :server(ServerLicensing { count: _, order: _, guest_order: none }) {
      Console.print(vendor)
    }
  }
}
END
stet run src/main.stet

# A program from before `starts`, which builds an entry, changes it and takes a reason apart.
cat > src/main.stet <<'END'
import district/license_quote { Entry, Holdings, Inventory, Lapse, Pricing, Product, Terms }
import time { Date }

fn main() {
  app = Product { vendor: "Acme", measure: :device, pricing: Pricing { pack_price: 1 } }
  var entry = Entry { id: "PO-1", product: "App", licenses: 1 }
  entry.expires = Date.of(2027, 6, 29)
  holdings = Holdings { needed_through: Date.of(2027, 6, 30) else return, owned: [entry] }
  offered = Terms { products: Map.of_pairs([("App", app)]) }
  quoted = license_quote.make_net_quote(Inventory {}, offered, holdings)
  for it in quoted.lines["App"].owned.entries {
    if it.why_unused is some(:expires_too_soon(Lapse { expires, needed_through })) {
      Console.print("{expires} {needed_through}")
    }
  }
}
END
stet run src/main.stet | grep -Fx '2027-06-29 2027-06-30'

# The command's own source, to show that a user of the library can do all that the command does.
sed 's|^import license_quote|import district/license_quote|' \
  "$library/src/license-quote/main.stet" > src/main.stet
stet needs --fix
cp "$library"/example/*.json .
for options in '' --json '--owned owned.json' '--owned owned.json --json' \
    --by-school '--by-school --owned owned.json --json'; do
  stet run src/main.stet -- $options inventory.json terms.json > theirs
  "$PROGRAM" $options inventory.json terms.json > ours
  cmp theirs ours
done
