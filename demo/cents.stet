// A program that keeps taxes in hundredths of a cent, and rounds each receipt line's to a cent.
import tinysorts { Line }

fn main() {
  var lines: List<Line> = [
    Line { product: 40, price: 250, quantity: 1 },
    Line { product: 12, price: 95, quantity: 1 },
    Line { product: 40, price: 250, quantity: 1 },
  ]

  var offsets = [0]
  taxes = [2040, 745, 2040]  // In hundredths of a cent.

  trace = tinysorts.normalize_traced(edit lines, edit offsets)
  tax = trace.carry_rounded(taxes, step: 100)
  Console.print("{tax.amounts}")    // [700, 4100], from 745 and 4080
  Console.print("{tax.leftovers}")  // [25], since 4825 was scanned and 4800 is on the lines
}
