// Works out the software licenses that a school district needs, and what they cost. This module is
// all that other projects can use: build an Inventory and Terms, and pass them to `make_quote`.
// To buy only what the district doesn't already own, pass its Holdings too, to `make_net_quote`.
// To see what each school pays as well, call the `_by_school` form of either one.
pub module

import ./src/amounts
import ./src/by_school
import ./src/devices
import ./src/explain
import ./src/inventory
import ./src/names
import ./src/net_quote
import ./src/owned
import ./src/pricing
import ./src/quote
import ./src/roster
import ./src/servers
import ./src/staff
import ./src/terms
import ./src/weight

// Prices the district's inventory under the vendors' terms.
pub fn make_quote(district: Inventory, offered: Terms) -> Quote fails Refusal {
  // All that's proved of `quote.make` holds for the library's users too.
  claim same as quote.make

  quote.make(district, offered)
}

// Writes a quote for people to read, with the working behind each count and each amount.
pub fn explain_quote(quoted: Quote) -> Text { explain.quote(quoted) }

// Says why there's no quote.
pub fn explain_refusal(reason: Refusal) -> Text { explain.refusal(reason) }

// Prices just the licenses that are still needed once those in `holdings` have been used.
pub fn make_net_quote(district: Inventory, offered: Terms, holdings: Holdings) -> NetQuote
    fails NetRefusal {
  claim same as net_quote.make

  net_quote.make(district, offered, holdings)
}

// Writes a net quote as `explain_quote` would, and says how each owned entry is used.
pub fn explain_net_quote(quoted: NetQuote) -> Text { explain.net_quote(quoted) }

// Says why there's no net quote.
pub fn explain_net_refusal(reason: NetRefusal) -> Text { explain.net_refusal(reason) }

// Returns what `make_quote` does, and each school's share of its cost.
pub fn make_quote_by_school(district: Inventory, offered: Terms) -> (Quote, BySchool)
    fails Refusal {
  claim same as by_school.make

  by_school.make(district, offered)
}

// Returns what `make_net_quote` does, and each school's share of the cost of what's left to buy.
pub fn make_net_quote_by_school(
  district: Inventory,
  offered: Terms,
  holdings: Holdings,
) -> (NetQuote, BySchool) fails NetRefusal {
  claim same as by_school.make_net

  by_school.make_net(district, offered, holdings)
}

// Writes the schools' shares for people to read.
pub fn explain_by_school(divided: BySchool) -> Text { explain.shares(divided) }

// Names, counts and amounts.
pub type Name = names.Name
pub type Hours = inventory.Hours
pub type WeeklyHours = inventory.WeeklyHours
pub type TotalHours = roster.TotalHours
pub type Count = amounts.Count
pub type Positive = amounts.Positive
pub type Usd = amounts.Usd
pub type Price = amounts.Price
pub type Hundredths = pricing.Hundredths
pub type Percent = pricing.Percent

// What the district has.
pub type Inventory = inventory.Inventory
pub type Job = inventory.Job
pub type Device = inventory.Device
pub type Server = inventory.Server
pub type VirtualMachine = inventory.VirtualMachine

// The vendors' terms. Here and below, a "guest" is a virtual machine, and a "host" is its server.
pub type Terms = terms.Terms
pub type Product = terms.Product
pub type Measure = terms.Measure
pub type StaffTerms = staff.StaffTerms
pub type PartTime = staff.PartTime
pub type Fraction = staff.Fraction
pub type ServerTerms = servers.ServerTerms
pub type HostTerms = servers.HostTerms
pub type HostUnit = servers.HostUnit
pub type GuestTerms = servers.GuestTerms
pub type GuestUnit = servers.GuestUnit
pub type Pricing = pricing.Pricing
pub type VolumeTier = pricing.VolumeTier

// The quote, and its working.
pub type Quote = quote.Quote
pub type Line = quote.Line
pub type Licensing = quote.Licensing
pub type StaffLicensing = quote.StaffLicensing
pub type DeviceLicensing = quote.DeviceLicensing
pub type ServerLicensing = quote.ServerLicensing
pub type Order = pricing.Order
pub type StaffCount = staff.StaffCount
pub type WeightedPerson = staff.WeightedPerson
pub type DeviceCount = devices.DeviceCount
pub type ServerCount = servers.ServerCount
pub type ServerChoice = servers.ServerChoice
pub type HostCount = servers.HostCount
pub type GuestCount = servers.GuestCount
pub type Guest = servers.Guest
pub type Method = servers.Method
pub type Reason = servers.Reason

// Why there's no quote.
pub type Refusal = quote.Refusal
pub type Installation = quote.Installation
pub type Place = terms.Place

// What the district already owns.
pub type Holdings = owned.Holdings
pub type Entry = owned.Entry

// The quote for what's left to buy, or why there's none.
pub type NetQuote = net_quote.NetQuote
pub type NetLine = net_quote.NetLine
pub type Coverage = owned.Coverage
pub type EntryUse = owned.EntryUse
pub type Unused = owned.Unused
pub type LateStart = owned.LateStart
pub type Lapse = owned.Lapse
pub type NetRefusal = net_quote.NetRefusal
pub type EntryFault = net_quote.EntryFault

// What each school pays.
pub type BySchool = by_school.BySchool
pub type School = by_school.School
pub type Share = by_school.Share
pub type Weight = weight.Weight
