# Writes a request as JSON, for the scripts beside this file. A script puts this text in front of
# its own awk program, adds carriers, links and orders, and then calls print_request.

function quoted(text) { return "\"" text "\"" }

# A field to pass in `extra`. Join several by writing one after the other.
function field(name, value) { return ", " quoted(name) ": " value }

function notice(given_on, last_day) {
  return field("notice", "{\"given_on\": " quoted(given_on) field("last_day", quoted(last_day)) "}")
}

function full_waiver() { return field("waiver", "{\"min_value_percent\": 100}") }

function add(listing, name, fields) {
  entries[listing, ++entry_count[listing]] = quoted(name) ": {" substr(fields, 3) "}"
}

function add_carrier(name, extra) { add("carriers", name, extra) }

# The link is replaced by the one order that's named, or by none if that's "".
function add_link(name, carrier, charge, term_end, notice_days, order, extra) {
  add("links", name, field("carrier", quoted(carrier)) field("monthly_charge", charge) \
    field("term_end", quoted(term_end)) field("notice_days", notice_days) \
    field("replaced_by", "[" (order == "" ? "" : quoted(order)) "]") extra)
}

function add_order(name, carrier, value, live_on) {
  add("orders", name, field("carrier", quoted(carrier)) field("value", value) \
    field("live_on", quoted(live_on)))
}

function print_listing(listing,    at) {
  print field(listing, "{")
  for (at = 1; at <= entry_count[listing]; at++) print (at > 1 ? "," : "") entries[listing, at]
  print "}"
}

function print_request(today, overlap_days) {
  print "{\"today\": " quoted(today) field("overlap_days", overlap_days)
  print_listing("carriers")
  print_listing("links")
  print_listing("orders")
  print "}"
}
