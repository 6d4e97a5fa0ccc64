// Keeps invoices by number. Most numbers are consecutive, and a few come from other systems.
import halfmap { HalfMap }

data Invoice { customer: Text, cents: Int }

fn print_layout(invoices: HalfMap<Invoice>) {
  array = if invoices.direct_range() is some((first, last)) {
    "{first} to {last}"
  } else {
    "nothing"
  }

  Console.print("{invoices.size} invoices, and the array covers {array}")
}

fn main() {
  // The argument is only a filler for unused places.
  var invoices = HalfMap<Invoice>.new(Invoice { customer: "", cents: 0 })
  invoices.put(9_000_000_000, Invoice { customer: "Imported Ltd", cents: 4200 })
  invoices.put(-7, Invoice { customer: "Test account", cents: 1 })
  for number in 2_027_000..2_037_000 {
    invoices.put(number, Invoice { customer: "Customer {number % 100}", cents: 1500 })
  }

  print_layout(invoices)

  // A value can be changed where it is.
  if edit invoices.get(2_036_999) is some(invoice) { invoice.cents -= 500 }

  archived = invoices.remove_between(0, 2_036_997)
  Console.print("Archived {archived}, which leaves:")
  for (number, invoice) in invoices.iter() {
    Console.print("  {number}: {invoice.customer} owes {invoice.cents}")
  }

  // Removals don't give memory back until you ask.
  invoices.compact()
  print_layout(invoices)
}
