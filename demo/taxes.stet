// A program that sorts two baskets, and carries each line's tax and scan time along.
import tinysorts { Line }

fn main() {
  var lines: List<Line> = [
    Line { product: 40, price: 250, quantity: 1 },
    Line { product: 12, price: 95, quantity: 1 },
    Line { product: 40, price: 250, quantity: 2 },
    Line { product: 7, price: 199, quantity: 1 },
    Line { product: 7, price: 199, quantity: -1 },  // A void.
  ]

  var offsets = [0, 3]
  taxes = [20, 8, 40, 16, -17]
  times = ["9:01", "9:02", "9:03", "9:10", "9:11"]

  trace = tinysorts.normalize_traced(edit lines, edit offsets)
  Console.print("{trace.destination(0)}, {trace.destination(3)}")  // line(1), cancelled

  tax = trace.carry_amounts(taxes)
  Console.print("{tax.amounts}, with {tax.leftovers} left over")  // [8, 60], with [0, -1] left over
  Console.print(trace.carry_values(times).join(", "))             // 9:02, 9:01
}
